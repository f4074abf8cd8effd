// Where a climber would seem to stand on air. A hole's ragged blue is drawn up to a cell wider than
// the rules have it, and comes to a point at each tip, so this goes by the picture's own outline.
import shading { Vec2, vec2 }
import ./picture/crevasses
import ./rules/expedition { Expedition }
import ./rules/grid { Cell }
import ./rules/ice { Ice }
import ./rules/surface { Surface }

// A climber keeps this far from the lip.
const boot: F32 = 0.2

// A line is tried at points this far apart, so that no hole fits between two of them.
const sample_gap = boot * 2.0

// A ladder's rails are this far inside its row.
const rail_inset: F32 = 0.15

// The open holes, as a party that's near one finds them.
pub type Holes { glacier: read Ice, seen: read Surface }

// This is none for most parties, since no blue is within `reach` of the ground that they cover.
pub fn Holes.near(places: [Vec2], reach: F32, trip: Expedition) -> Holes? {
  var west = places[0].x, east = west, north = places[0].y, south = north
  for place in places {
    (west, east) = (min(west, place.x), max(east, place.x))
    (north, south) = (min(north, place.y), max(south, place.y))
  }

  first = (west - reach - 1.0).to_int_clamped(0, grid.columns - 1)
  last = (east + reach + 1.0).to_int_clamped(0, grid.columns - 1)
  top = (north - reach).to_int_clamped(0, grid.rows - 1)
  for row in top..=(south + reach).to_int_clamped(0, grid.rows - 1) {
    for column in first..=last {
      if trip.seen.is_hole[row * grid.columns + column] {
        return Holes { glacier: trip.glacier, seen: trip.seen }
      }
    }
  }

  none
}

// The open span that a place is over.
pub fn Holes.under(self, place: Vec2) -> Size? {
  cell = grid.nearest_cell(place)
  for near in max(cell - 1, 0)..min(cell + 2, grid.cell_count) {
    if not @seen.is_hole[near] { continue }
    span = @glacier.span_at[near] else panic("a hole is always in a crack")
    is_over = @gapes_at(span, place.y) and crevasses.is_within(@glacier, span, place, boot)
    return if is_over { span } else { none }
  }

  none
}

// The first open span that a straight line passes over.
pub fn Holes.between(self, from: Vec2, to: Vec2) -> Size? {
  steps = ((to - from).length() / sample_gap).to_int_clamped() + 1
  for k in 0..=steps {
    if @under(from.mix(to, F32(k) / F32(steps))) is some(span) { return span }
  }

  none
}

pub fn Holes.is_clear(self, from: Vec2, to: Vec2) -> Bool { @between(from, to) is none }

// The first footing on the way to some that's further off.
pub fn Holes.way_out(self, from: Vec2, to: Vec2) -> Vec2 {
  List.filled_by(8, k => from.mix(to, F32(k) / 8.0)).first_where(place => @under(place) is none)
    else to
}

// A place that's over a hole is moved to the edge, on the same side as `home`.
pub fn Holes.off(self, place: Vec2, home: Cell) -> Vec2 {
  if @under(place) is some(span) { @ashore(place, span, home) } else { place }
}

// Moves a place east or west, just enough to be past this span's crack on the same side as `home`.
// It stays where it is if the crack can be crossed there.
pub fn Holes.ashore(self, place: Vec2, span: Size, home: Cell) -> Vec2 {
  (beside, goal) = (@abreast(span, place.y), grid.center(home))
  if not @gapes_at(beside, place.y) { return place }
  side: F32 = if goal.x < @glacier.spans[@abreast(span, goal.y)].middle().x { -1.0 } else { 1.0 }
  edge = crevasses.lip(@glacier, beside, place.y, side) + side * (boot + 0.01)
  if (place.x - edge) * side < 0.0 { vec2(edge, place.y) } else { place }
}

// The span of the same crack that's nearest to this far south.
fn Holes.abreast(self, span: Size, y: F32) -> Size {
  var k = span
  while y < @glacier.spans[k].top.middle.y and @glacier.are_joined(k - 1, k) { k -= 1 }
  while y >= @glacier.spans[k].bottom.middle.y and @glacier.are_joined(k, k + 1) { k += 1 }
  k
}

// Whether a span has neither a bridge nor a ladder to stand on, this far south.
fn Holes.gapes_at(self, span: Size, y: F32) -> Bool {
  (cell, down) = (@glacier.spans[span].west, y - @glacier.spans[span].top.middle.y)
  is_on_ladder = rail_inset <= down <= 1.0 - rail_inset and @seen.has_ladder(cell)
  0.0 <= down < 1.0 and @seen.is_hole[cell] and not is_on_ladder
}
