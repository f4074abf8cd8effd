import random
import shading { vec2 }
import ./rules/fixtures { cell }
import ./rules/grid { Cell }
import ./rules/surface { Ladder }
import ./twins { twin }
import ./world { World }

// Whether a stride, which is drawn a quarter longer at each end, runs over a cell. One along the
// next row may stray a little way in, so the cell's northern and southern fringes don't count.
fn Stride.runs_over(self, spot: Cell) -> Bool {
  List
    .filled_by(13, k => (@from.mix(@to, F32(k - 2) / 8.0) - grid.center(spot)).abs())
    .any(offset => offset.x < 0.5 and offset.y < 0.4)
}

// How many strides that weren't in an `earlier` trail run over a cell.
fn Trail.added_over(self, spot: Cell, earlier: Trail) -> Int {
  before = earlier.over(spot)
  @over(spot).count(stride => not before.has(stride))
}

fn Trail.over(self, spot: Cell) -> List<Stride> {
  @batches.values().flat_map(batch => batch.filter(stride => stride.runs_over(spot)))
}

// At second 340 of glacier 1, there's a weak bridge here, two cells wide, that has no track. Some
// old footprints cut its south-west corner, on the way from the next row.
const weak_spot = vec2(146.5, 92.5)
const weak_bridge = [cell(145, 92), cell(146, 92)]
const over_weak_bridge = Ladder { west: cell(144, 92), east: cell(147, 92) }

fn with_ladder_laid() -> World {
  var shown = twin(340)
  shown.move_ladder(weak_spot)
  expect shown.trip.seen.ladders == [over_weak_bridge]
  shown
}

fn World.party_touching(self, spots: [Cell]) -> Int? {
  @trip.parties.find_where(team => spots.has(team.at) or spots.has(team.touched_cell()))
}

test "a lifted ladder leaves no track or footprints on its bridge, and the next party probes it" {
  set_time_limit(3m)

  var shown = with_ladder_laid(), crossers = Set<Int>()
  (west, east) = (over_weak_bridge.west, over_weak_bridge.east)
  earlier = copy shown.strides
  while shown.seconds() < 370.0 or shown.party_touching(weak_bridge) is not none {
    shown.advance(0.1)
    for k, team in shown.trip.parties {
      if weak_bridge.has(team.at) { crossers.add(k) }
      if team.task is :probing(probed) { expect not over_weak_bridge.covers(probed) }
    }
  }

  shown.move_ladder(weak_spot)
  expect shown.trip.seen.ladders == [] and crossers.size >= 20 and shown.seconds() < 371.0
  for spot in weak_bridge {
    expect shown.trip.seen.freshness(spot) == 0
    expect shown.strides.added_over(spot, earlier) == 0
  }

  for end in [west, east] {
    expect shown.trip.seen.freshness(end) > 90
      and shown.strides.added_over(end, earlier) >= crossers.size
  }

  while shown.party_touching(weak_bridge) is none { shown.advance(0.1) }
  next = shown.party_touching(weak_bridge) else panic("the loop waits for one")
  expect shown.trip.parties[next].task is :probing(_)
}

// The leader is drawn a little behind the rules, so its last stride on the ladder isn't finished.
test "a ladder that's lifted just as a leader has stepped off it leaves no footprints either" {
  set_time_limit(3m)

  var shown = with_ladder_laid(), lifts = 0
  for _ in 0..300 {
    crosser = shown.party_touching(weak_bridge)
    shown.advance(0.1)
    k = crosser else continue
    if shown.party_touching(weak_bridge) is not none { continue }
    var lifted = copy shown, line = copy shown.ropes[k]
    lifted.move_ladder(weak_spot)
    for _ in 0..20 {
      lifted.advance(0.1)
      (from, to) = line.follow(lifted.trip.parties[k], lifted.trip) else continue
      expect not weak_bridge.any(spot => Stride { from, to, made_at: 0.0 }.runs_over(spot))
    }

    lifts += 1
  }

  expect lifts >= 5
}

// The ladders go where parties are crossing, and over holes, and stay for half a minute.
test "wherever ladders lie, no footprints are added beneath them" (seed: u8) {
  set_time_limit(10m)

  var shown = World.new(seed), rng = random.new(seed)
  shown.advance(10.0)
  glacier = copy shown.trip.glacier
  busy = glacier.spans.filter(span => shown.trip.seen.freshness(span.west) > 0)
  open = glacier.spans.filter(span => glacier.is_open(span.west))
  for spans in [busy, busy, busy, busy, open, open] {
    if rng.choice(spans) is some(span) { shown.move_ladder(span.middle()) }
  }

  // Whoever was on the snow as a ladder came down has finished that stride by now.
  shown.advance(5.0)
  beneath = shown.trip.seen.ladders.flat_map(
    ladder => List.filled_by(ladder.east - ladder.west - 1, k => Cell(ladder.west + 1 + k))
  )
  earlier = copy shown.strides
  shown.advance(25.0)
  for spot in beneath { expect shown.strides.added_over(spot, earlier) == 0 }
}
