// What Expedition.tick claims, and the proof of it. The page never runs this.
part of expedition

// ## The claims

// Party k has kept the rules since a tick began, and the turns after its own have undone nothing.
spec fn has_kept_the_rules(start: Expedition, now: Expedition, k: Size) -> Bool {
  require k < party_count

  conduct.keeps_the_rules(
    start.parties[k],
    now.parties[k],
    start.at_turn(k).glacier,
    now.glacier,
    now.seen,
  )
}

// Party k is judged by the tracks and flags that its own turn found, since later turns add to them.
spec fn has_obeyed(start: Expedition, now: Expedition, k: Size) -> Bool {
  require k < party_count

  found = start.at_turn(k)
  conduct.obeys(start.order, start.parties[k], now.parties[k], found.glacier, found.seen)
}

// A new warning still stands, unless snow has already mended the bridge and a probe has found that.
spec fn has_left_a_warning(start: Expedition, now: Expedition, k: Size) -> Bool {
  require k < party_count

  hole = start.parties[k].at
  conduct.warns_of_its_fall(start.parties[k], now.seen)
    or (start.at_turn(k).glacier.is_sound(hole)
      and any other in start.parties { other.finishes(:probing(hole)) })
}

// Each hole that's new since a tick began was dropped by one of the parties that have had their
// turns.
spec fn opens_only_by_falls(start: Expedition, now: Expedition, turns: Size) -> Bool {
  require turns <= party_count

  every cell: Cell {
    if now.glacier.is_open(cell) and not start.glacier.is_open(cell) {
      any k in 0..turns {
        conduct.has_dropped(start.parties[k], now.parties[k], start.at_turn(k).glacier, cell)
      }
    }
  }
}

// No track has been made or freshened since a tick began, except where one of the parties that have
// had their turns has stepped on the snow.
spec fn is_tracked_only_by_boots(start: Expedition, now: Expedition, turns: Size) -> Bool {
  require turns <= party_count

  every cell: Cell {
    now.seen.trodden_at[cell] <= start.seen.trodden_at[cell] or any k in 0..turns {
      conduct.has_trodden(start.parties[k], now.parties[k], start.glacier, start.seen, cell)
    }
  }
}

// A camp's stock has changed only by what the helicopter has brought, and by what the parties that
// were bound there have handed in or taken.
spec fn has_counted_its_packs(start: Expedition, now: Expedition, camp: Camp, turns: Size) -> Bool {
  require turns <= party_count

  handed_in = all_handed_in(start.parties, now.parties, camp, turns)
  now.books.stock(camp) == start.books.stock(camp) + start.helicopter.packs_due(camp) + handed_in
}

spec fn all_handed_in(before: [Party], after: [Party], camp: Camp, turns: Size) -> Int {
  require turns <= before.size and turns <= after.size

  if turns == 0 { return 0 }
  last = turns - 1
  all_handed_in(before, after, camp, last) + packs_handed_in(before[last], after[last], camp)
}

spec fn packs_handed_in(before: Party, after: Party, camp: Camp) -> Int {
  if before.navigator.route.goal == camp { before.load - after.load } else { 0 }
}

spec fn has_the_same_terrain(one: Expedition, other: Expedition) -> Bool {
  identical(one.seen.ladders, other.seen.ladders)
    and identical(one.seen.ground, other.seen.ground)
    and identical(one.glacier.span_at, other.glacier.span_at)
}

// ## The proof

// What a tick claims of the turns in it, once this many parties have had theirs.
spec fn has_kept_its_promises(start: Expedition, now: Expedition, turns: Size) -> Bool {
  require turns <= party_count

  now.order == start.order
    and (every k in 0..turns { has_kept_the_rules(start, now, k) })
    and (every k in 0..turns { has_left_a_warning(start, now, k) })
    and (every k in 0..turns { has_obeyed(start, now, k) })
    and opens_only_by_falls(start, now, turns)
    and is_tracked_only_by_boots(start, now, turns)
    and every camp: Camp { has_counted_its_packs(start, now, camp, turns) }
}

proof fn a_tick_keeps_its_promises(start: Expedition) {
  spec moved_on = start.at_turn(party_count)

  require start.survives_turns(party_count), moved_on.after_falls() returns _

  spec now = moved_on.after_falls()
  claim has_kept_its_promises(start, now, party_count)

  turns_keep_the_promises(start, party_count)
  prove every k in 0..party_count { has_kept_the_rules(start, now, k) } by {
    outlasts_a_fall(start, moved_on, now, k)
  }

  same_loads_same_count(start.parties, moved_on.parties, now.parties, party_count)
}

proof fn turns_keep_the_promises(start: Expedition, turns: Size) {
  require turns <= party_count and start.survives_turns(turns)

  spec now = start.at_turn(turns)
  claim has_kept_its_promises(start, now, turns) and has_only_had_turns(start, now, turns)

  if turns > 0 {
    turns_keep_the_promises(start, turns - 1)
    a_turn_keeps_the_promises(start, start.at_turn(turns - 1), turns - 1)
  }
}

// The other parties are as they were, and no turn has thickened a bridge or changed the terrain.
spec fn has_only_had_turns(start: Expedition, now: Expedition, turns: Size) -> Bool {
  require turns <= party_count

  (every k in turns..party_count { identical(now.parties[k], start.parties[k]) })
    and (every k in 0..turns { now.glacier.is_no_thicker_than(start.at_turn(k).glacier) })
    and has_the_same_terrain(start, now)
}

proof fn a_turn_keeps_the_promises(start: Expedition, earlier: Expedition, k: Size) {
  require k < party_count and identical(earlier, start.at_turn(k)), earlier.after_turn(k) returns _
  require has_kept_its_promises(start, earlier, k) and has_only_had_turns(start, earlier, k)

  spec now = earlier.after_turn(k)
  claim has_kept_its_promises(start, now, k + 1) and has_only_had_turns(start, now, k + 1)

  prove every moved in 0..k { has_kept_the_rules(start, now, moved) } by {
    outlasts_a_turn(start, earlier, now, moved, k)
  }

  same_loads_same_count(start.parties, earlier.parties, now.parties, k)
  tracks_outlast_a_turn(start, earlier, now, k)
}

// The rules that party k has kept are still kept once another has had its turn.
proof fn outlasts_a_turn(
  start: Expedition,
  earlier: Expedition,
  now: Expedition,
  k: Size,
  other: Size,
) {
  require k < party_count and other < party_count
  require has_kept_the_rules(start, earlier, k)
  require identical(now.parties[k], earlier.parties[k]) and has_the_same_terrain(earlier, now)
  require now.glacier.is_no_thicker_than(earlier.glacier)
  require earlier.glacier.is_no_thicker_than(start.at_turn(k).glacier)
  require conduct.leaves_flags_standing(
    earlier.parties[other],
    earlier.glacier,
    earlier.seen,
    now.seen,
  )
  claim has_kept_the_rules(start, now, k)

  // A party that was closed in still is.
  prove every cell: Cell {
    if earlier.seen.is_hole[cell] { now.seen.is_hole[cell] }
  }

  prove conduct.wastes_no_probe(now.parties[k], now.seen)
}

proof fn outlasts_a_fall(start: Expedition, earlier: Expedition, now: Expedition, k: Size) {
  require k < party_count
  require has_kept_the_rules(start, earlier, k)
  require identical(now.glacier, earlier.glacier) and identical(now.seen, earlier.seen)
  require conduct.has_at_most_fallen(earlier.parties[k], now.parties[k], now.glacier)
  claim has_kept_the_rules(start, now, k)
}

proof fn tracks_outlast_a_turn(start: Expedition, earlier: Expedition, now: Expedition, k: Size) {
  require k < party_count
  require is_tracked_only_by_boots(start, earlier, k) and has_the_same_terrain(start, earlier)
  require identical(earlier.parties[k], start.parties[k])
  require every moved in 0..k { identical(now.parties[moved], earlier.parties[moved]) }
  require conduct.tracks_what_it_treads(
    earlier.parties[k],
    now.parties[k],
    earlier.glacier,
    earlier.seen,
    now.seen,
  )
  claim is_tracked_only_by_boots(start, now, k + 1)
}

proof fn same_loads_same_count(before: [Party], one: [Party], other: [Party], turns: Size) {
  require turns <= before.size and turns <= one.size and turns <= other.size
  require every k in 0..turns { one[k].load == other[k].load }
  claim every camp: Camp {
    all_handed_in(before, one, camp, turns) == all_handed_in(before, other, camp, turns)
  }

  if turns > 0 { same_loads_same_count(before, one, other, turns - 1) }
}
