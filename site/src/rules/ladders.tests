import shading { vec2 }
import ./expedition { Expedition }
import ./fixtures { cell, ice_with_crack }

test "a ladder snaps across a crack that's near, and can be found again to lift" {
  var seen = Surface.new()
  glacier = ice_with_crack(50, 30, 60, 100)
  ladder = Ladder { west: cell(49, 45), east: cell(51, 45) }
  expect site_near(vec2(55.0, 45.5), glacier, seen) == ladder
  expect site_near(vec2(60.0, 45.5), glacier, seen) is none
  seen.lay(ladder)
  expect laid_near(vec2(51.0, 46.0), seen) == ladder
  expect laid_near(vec2(51.0, 49.0), seen) is none
}

fn across(row: Int, west: Int, east: Int) -> Ladder {
  Ladder { west: cell(west, row), east: cell(east, row) }
}

// The ladders that lie on glacier 1 after these taps, oldest first.
fn after_taps(places: [Vec2]) -> List<Ladder> {
  var trip = Expedition.new(1)
  for place in places { trip.move_ladder(place) }
  trip.seen.ladders
}

// A tap here lays a ladder some way off, to the east.
const spot = vec2(102.5, 52.5)

const five_spots: List<Vec2> = [
  vec2(40.5, 40.5), vec2(60.5, 70.5), vec2(90.5, 30.5), vec2(140.5, 45.5), vec2(157.5, 70.5),
]

const five_ladders: List<Ladder> = [
  across(38, 34, 39), across(70, 56, 58), across(30, 88, 91), across(45, 138, 142),
  across(70, 154, 159),
]

test "a second tap takes back the ladder that the first laid, and a third lays it again" {
  expect after_taps([spot]) == [across(52, 104, 107)]
  expect after_taps([spot, spot]) == []
  expect after_taps([spot, spot, spot]) == [across(52, 104, 107)]
}

test "tapping one spot over and over costs none of the other ladders" {
  expect after_taps(five_spots) == five_ladders
  expect after_taps(five_spots + List.filled(6, spot)) == five_ladders
}

test "a seventh ladder moves the oldest" {
  expect after_taps(five_spots + [spot, vec2(93.5, 53.5)])
    == five_ladders[1..] + [across(52, 104, 107), across(53, 88, 91)]
}

test "ladders lie side by side, and each is lifted alone" {
  (below, upper, lower) = (vec2(102.5, 53.5), across(52, 104, 107), across(53, 104, 107))
  expect after_taps([spot, below]) == [upper, lower]
  expect after_taps([spot, below, below]) == [upper]
  expect after_taps([spot, below, spot]) == [lower]
  expect after_taps([spot, below, vec2(106.0, 53.5)]) == [upper]
  expect after_taps([spot, below, vec2(106.0, 52.5)]) == [lower]
  expect after_taps([spot, below, vec2(106.0, 54.05)]) == [upper]
}

type Offset = Int where -16 <= it <= 16
type Offsets = List<(Offset, Offset)> where it.size <= 12

// The taps are all within four cells of one bridge, so that the ladders get in each other's way.
test "wherever a tap lays a ladder, the next one there takes back just that ladder" (
  seed: u8,
  bridge: u16,
  offsets: Offsets,
) {
  var trip = Expedition.new(seed)
  middle = trip.glacier.spans[bridge % trip.glacier.spans.size].middle()
  for (east, south) in offsets {
    (place, before) = (middle + vec2(F32(east), F32(south)) / 4.0, copy trip.seen.ladders)
    trip.move_ladder(place)
    expect before.count(ladder => not trip.seen.ladders.has(ladder)) <= 1
    if trip.seen.ladders.size < before.size or trip.seen.ladders == before { continue }
    var undone = copy trip
    undone.move_ladder(place)
    expect undone.seen.ladders == trip.seen.ladders[..trip.seen.ladders.size - 1]
  }
}
