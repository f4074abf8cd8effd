// The proof that climbers know nothing of untested cracks. The page never runs this.
import ./chart { Chart }
import ./expedition { Expedition, party_count }
import ./grid { Cell }
import ./ice { Ice }
import ./navigator { Order }
import ./party { Party }
import ./surface { Surface }

pub data Trial { team: Party, seen: Surface, order: Order }

// Put the same party on two glaciers that look the same, and that are alike under its feet and
// under its probe. However their other cracks differ, it does just the same on both, and leaves the
// same marks.
pub fn try_both(start: Trial, one: Ice, other: Ice, way: Chart) -> (Trial, Trial) {
  proved require start.team.fits(one) and start.team.fits(other)
  claim if are_alike(one, other, start.team.at)
      and are_alike(one, other, start.team.touched_cell()) {
    identical(result.0, result.1)
  }

  (after_own_turn(start, one, way), after_own_turn(start, other, way))
}

spec fn are_alike(one: Ice, other: Ice, cell: Cell) -> Bool {
  one.is_firm(cell) == other.is_firm(cell) and one.thickness(cell) == other.thickness(cell)
}

pub fn after_own_turn(take trial: Trial, take glacier: Ice, way: Chart) -> Trial {
  proved require trial.team.fits(glacier)

  trial.team.tick(edit glacier, edit trial.seen, way, trial.order)
  trial
}

pub fn ice_after(take trial: Trial, take glacier: Ice, way: Chart) -> Ice {
  proved require trial.team.fits(glacier)

  trial.team.tick(edit glacier, edit trial.seen, way, trial.order)
  glacier
}

pub fn trial_of(trip: Expedition, k: Size) -> Trial {
  Trial { team: trip.parties[k], seen: trip.seen, order: trip.order }
}

// ## The whole expedition

// Take two expeditions that differ only in their ice. If each party that finishes a probe or a step
// feels the same in both, and the same holes are open, then after a tick they still differ only in
// their ice. So nothing else about it gets into the surface, a chart, or any party's next route.
pub proof fn a_tick_tells_nothing(one: Expedition, other: Expedition) {
  require survives_its_tick(one) and survives_its_tick(other)
  require one.looks_like(other) and reveal_the_same(one, other, party_count)
  claim one.after_tick().looks_like(other.after_tick())

  turns_tell_nothing(one, other, party_count)
  falls_tell_nothing(one.at_turn(party_count), other.at_turn(party_count))
}

// No part of its next tick panics.
spec fn survives_its_tick(trip: Expedition) -> Bool {
  trip.survives_turns(party_count)
    and (trip.at_turn(party_count).after_falls() returns _)
    and (trip.after_tick() returns _)
}

spec fn reveal_the_same(one: Expedition, other: Expedition, turns: Size) -> Bool {
  require turns <= party_count

  (every k in 0..turns { feel_the_same(one.at_turn(k), other.at_turn(k), k) })
    and every k in 0..=turns { have_the_same_holes(one.at_turn(k), other.at_turn(k)) }
}

spec fn feel_the_same(one: Expedition, other: Expedition, k: Size) -> Bool {
  require k < party_count

  feels_the_same(one.parties[k], one.glacier, other.glacier)
}

// A finished probe tells whether the snow is sound. A finished step tells whether the party is on
// firm ice, and not how thin a bridge is. Until then, neither tells anything.
spec fn feels_the_same(team: Party, one: Ice, other: Ice) -> Bool {
  team.ticks_left > 0 or match team.task {
    :probing(cell) => one.is_sound(cell) == other.is_sound(cell)
    :stepping(cell) => one.is_firm(cell) == other.is_firm(cell)
    else => true
  }
}

spec fn have_the_same_holes(one: Expedition, other: Expedition) -> Bool {
  every cell: Cell { one.glacier.is_open(cell) == other.glacier.is_open(cell) }
}

proof fn turns_tell_nothing(one: Expedition, other: Expedition, turns: Size) {
  require turns <= party_count
  require one.survives_turns(turns) and other.survives_turns(turns)
  require one.looks_like(other) and reveal_the_same(one, other, turns)
  claim one.at_turn(turns).looks_like(other.at_turn(turns))

  if turns == 0 {
    // Before the first turn, the weather works on the snow, and a chart may be redrawn.
    weather_tells_nothing(one, other)
  } else {
    turns_tell_nothing(one, other, turns - 1)
    a_turn_tells_nothing(one.at_turn(turns - 1), other.at_turn(turns - 1), turns - 1)
  }
}

proof fn weather_tells_nothing(one: Expedition, other: Expedition) {
  require one.looks_like(other)
  require one.after_weather() returns _, other.after_weather() returns _
  require have_the_same_holes(one.after_weather(), other.after_weather())
  claim one.after_weather().looks_like(other.after_weather())

  // The holes are the only way that the ice could get into a redrawn chart.
  same_holes_are_seen(one.after_weather(), other.after_weather())
}

proof fn a_turn_tells_nothing(one: Expedition, other: Expedition, k: Size) {
  require k < party_count
  require one.looks_like(other) and feel_the_same(one, other, k)
  require one.after_turn(k) returns _, other.after_turn(k) returns _
  require have_the_same_holes(one.after_turn(k), other.after_turn(k))
  claim one.after_turn(k).looks_like(other.after_turn(k))

  // The party's own part of the turn comes first, and the rest follows from that.
  a_party_learns_nothing(trial_of(one, k), one.glacier, other.glacier, one.chart_of(k))
  same_holes_are_seen(one.after_turn(k), other.after_turn(k))
  prove identical(one.after_turn(k).parties[k], other.after_turn(k).parties[k])
  prove identical(one.after_turn(k).parties, other.after_turn(k).parties)
  prove identical(one.after_turn(k).seen, other.after_turn(k).seen)
}

proof fn a_party_learns_nothing(start: Trial, one: Ice, other: Ice, way: Chart) {
  require start.team.fits(one) and start.team.fits(other) and feels_the_same(start.team, one, other)
  require after_own_turn(start, one, way) returns _, after_own_turn(start, other, way) returns _
  require every cell: Cell {
    ice_after(start, one, way).is_open(cell) == ice_after(start, other, way).is_open(cell)
  }

  claim identical(after_own_turn(start, one, way), after_own_turn(start, other, way))
}

proof fn falls_tell_nothing(one: Expedition, other: Expedition) {
  require one.looks_like(other)
  require one.after_falls() returns _, other.after_falls() returns _
  claim one.after_falls().looks_like(other.after_falls())
}

proof fn same_holes_are_seen(one: Expedition, other: Expedition) {
  claim if have_the_same_holes(one, other) { identical(one.seen.is_hole, other.seen.is_hole) }
}
