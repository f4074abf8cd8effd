// Every stride whose footprints still show. They're kept in batches, so that each is sent to the
// GPU only until its batch is complete.
import shading { Vec2 }
import ./rules/grid
import ./rules/surface { Ladder }

const ticks_per_batch = 15

// A stride's footprints are drawn no further than this from it.
const spread: F32 = 0.25

// `made_at` is the tick, plus all that snow had buried there by then. So the same sum for the
// present, less this, is the stride's age.
pub data Stride { from: Vec2, to: Vec2, made_at: F32 }

// The batches are numbered in the order that they were begun, and the last is still growing.
pub type Trail {
  pub readonly batches: Map<Int, List<Stride>> = Map(),
  pub readonly latest: Int = 0,
}

pub fn Trail.new() -> Trail { Trail {} }

pub fn Trail.tick(edit self, now: Int) {
  @latest = now / ticks_per_batch
  oldest = (now - surface.track_life) / ticks_per_batch
  @batches.retain((number, _) => number >= oldest)
}

pub fn Trail.add(edit self, stride: Stride) { @batches.get_or_insert(@latest, []).push(stride) }

// Whether footprints made here would show on the bridge or hole between a ladder's ends.
pub fn is_spanned(place: Vec2, ladder: Ladder) -> Bool {
  (west, east) = (grid.center(ladder.west), grid.center(ladder.east))
  west.x + 0.5 - spread < place.x < east.x - 0.5 + spread
    and (place.y - west.y).abs() < 0.5 + spread
}

// What's left of a stride without the part that these ladders bore, unless that's too short to see.
pub fn on_snow(from: Vec2, to: Vec2, ladders: [Ladder]) -> (Vec2, Vec2)? {
  points = List
    .filled_by(9, k => from.mix(to, F32(k) / 8.0))
    .filter(point => not ladders.any(ladder => is_spanned(point, ladder)))
  if points.size > 2 { (points[0], points[points.size - 1]) } else { none }
}

test "a stride is kept for as long as a track lasts, and then dropped" {
  var log = Trail.new()
  log.tick(100)
  log.add(Stride { from: Vec2.zero(), to: Vec2.zero(), made_at: 100.0 })
  log.tick(100 + surface.track_life)
  expect log.batches.size == 1
  log.tick(100 + surface.track_life + ticks_per_batch)
  expect log.batches.size == 0
}
