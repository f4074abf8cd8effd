// Where a ladder goes when the viewer points near a crack.
import shading { Vec2 }
import ./grid
import ./ice { Ice }
import ./surface { Ladder, Surface }

// A ladder is laid across the nearest crack within this many cells, whether it's open or covered.
const reach: F32 = 7.0

// A touch this near to the middle of a ladder means that one.
const grasp: F32 = 1.6

pub type Effect = nothing | lay(Ladder) | lift(Ladder)

// What a tap would do. It lifts the ladder that it's right on, or else one that lies where its own
// would go, or else one that it's near. Only if there's none of those does it lay one.
pub fn effect_at(place: Vec2, glacier: Ice, seen: Surface) -> Effect {
  (under, site) = (grid.nearest_cell(place), site_near(place, glacier, seen))
  if seen.ladder_on(under, under) is some(laid) { return :lift(laid) }
  if site is some(wanted) and seen.ladder_on(wanted.west, wanted.east) is some(laid) {
    return :lift(laid)
  }

  if laid_near(place, seen) is some(laid) { return :lift(laid) }
  :lay(site else return :nothing)
}

fn laid_near(place: Vec2, seen: Surface) -> Ladder? {
  seen.ladders
    .filter(ladder => offset(ladder, place).y < grasp and offset(ladder, place).x < grasp * 2.0)
    .min_by(ladder => offset(ladder, place).y.ordered_bits())
}

fn offset(ladder: Ladder, place: Vec2) -> Vec2 {
  (grid.center(ladder.west).mix(grid.center(ladder.east), 0.5) - place).abs()
}

// Both ends of it rest on firm ice.
pub fn site_near(place: Vec2, glacier: Ice, seen: Surface) -> Ladder? {
  claim if result is some(ladder) {
    glacier.is_firm(ladder.west) and glacier.is_firm(ladder.east)
  }

  span = try glacier.spans.min_by(span => (span.middle() - place).length().ordered_bits())
  (west, east) = (try grid.Cell.of(span.west - 1), try grid.Cell.of(span.east + 1))
  has_footing = [west, east].all(end => glacier.is_firm(end) and not seen.is_blocked(end))
  if has_footing and (span.middle() - place).length() < reach {
    Ladder { west, east }
  } else {
    none
  }
}
