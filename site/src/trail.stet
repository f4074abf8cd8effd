// Every stride whose footprints still show. They're kept in batches, so that each is sent to the
// GPU only until its batch is complete.
import shading { Vec2 }
import ./rules/surface

const ticks_per_batch = 15

// `made_at` is the tick, plus all that snow had buried there by then. So the same sum for the
// present, less this, is the stride's age.
pub data Stride { from: Vec2, to: Vec2, made_at: F32 }

// The batches are numbered in the order that they were begun, and the last is still growing.
pub type Trail {
  pub readonly batches: Map<Int, List<Stride>> = Map(),
  pub readonly latest: Int = 0,
}

pub fn Trail.new() -> Trail { Trail {} }

pub fn Trail.tick(edit self, now: Int) {
  @latest = now / ticks_per_batch
  oldest = (now - surface.track_life) / ticks_per_batch
  @batches.retain((number, _) => number >= oldest)
}

pub fn Trail.add(edit self, stride: Stride) { @batches.get_or_insert(@latest, []).push(stride) }

test "a stride is kept for as long as a track lasts, and then dropped" {
  var log = Trail.new()
  log.tick(100)
  log.add(Stride { from: Vec2.zero(), to: Vec2.zero(), made_at: 100.0 })
  log.tick(100 + surface.track_life)
  expect log.batches.size == 1
  log.tick(100 + surface.track_life + ticks_per_batch)
  expect log.batches.size == 0
}
