// Names for the moments within a tick, for claims to use. The page never runs this.
part of expedition

// The expedition as the next tick reaches party k's turn.
pub spec fn Expedition.at_turn(self, k: Size) -> Expedition {
  if k == 0 { @after_weather() } else { @at_turn(k - 1).after_turn(k - 1) }
}

pub fn Expedition.chart_of(self, k: Size) -> read Chart {
  @charts[@parties[k].navigator.route.number()]
}

pub fn Expedition.after_weather(take self) -> Expedition {
  @pass_time()
  self
}

pub fn Expedition.after_turn(take self, k: Size) -> Expedition {
  @move_party(k)
  self
}

pub fn Expedition.after_falls(take self) -> Expedition {
  @catch_falls()
  self
}

pub fn Expedition.after_tick(take self) -> Expedition {
  @tick()
  self
}

// They're the same in everything but their ice.
pub spec fn Expedition.looks_like(self, other: Expedition) -> Bool {
  identical(@seen, other.seen)
    and identical(@charts, other.charts)
    and identical(@parties, other.parties)
    and identical(@rng, other.rng)
    and identical(@next_departures, other.next_departures)
    and identical(@books, other.books)
    and identical(@helicopter, other.helicopter)
    and identical(@sky, other.sky)
    and @order == other.order
    and (@falls, @rescues) == (other.falls, other.rescues)
}

pub spec fn Expedition.differs_only_in_order(self, other: Expedition) -> Bool {
  identical(self, Expedition { ..other, order: @order })
}

// ## Lemmas for Expedition.tick

// The rules that party k has kept are still kept once another has had its turn.
proof fn outlasts_a_turn(
  start: Expedition,
  earlier: Expedition,
  now: Expedition,
  k: Size,
  other: Size,
) {
  require k < party_count and other < party_count
  require has_kept_the_rules(start, earlier, k)
  require identical(now.parties[k], earlier.parties[k]) and has_the_same_terrain(earlier, now)
  require now.glacier.is_no_thicker_than(earlier.glacier)
  require earlier.glacier.is_no_thicker_than(start.at_turn(k).glacier)
  require conduct.leaves_flags_standing(
    earlier.parties[other],
    earlier.glacier,
    earlier.seen,
    now.seen,
  )
  claim has_kept_the_rules(start, now, k)

  // A party that was closed in still is.
  prove every cell: Cell {
    if earlier.seen.is_hole[cell] { now.seen.is_hole[cell] }
  }

  prove conduct.wastes_no_probe(now.parties[k], now.seen)
}

proof fn outlasts_a_fall(start: Expedition, earlier: Expedition, now: Expedition, k: Size) {
  require k < party_count
  require has_kept_the_rules(start, earlier, k)
  require identical(now.glacier, earlier.glacier) and identical(now.seen, earlier.seen)
  require conduct.has_at_most_fallen(earlier.parties[k], now.parties[k], now.glacier)
  claim has_kept_the_rules(start, now, k)
}

proof fn tracks_outlast_a_turn(start: Expedition, earlier: Expedition, now: Expedition, k: Size) {
  require k < party_count
  require is_tracked_only_by_boots(start, earlier, k) and has_the_same_terrain(start, earlier)
  require identical(earlier.parties[k], start.parties[k])
  require every moved in 0..k { identical(now.parties[moved], earlier.parties[moved]) }
  require conduct.tracks_what_it_treads(
    earlier.parties[k],
    now.parties[k],
    earlier.glacier,
    earlier.seen,
    now.seen,
  )
  claim is_tracked_only_by_boots(start, now, k + 1)
}

proof fn same_loads_same_count(before: [Party], one: [Party], other: [Party], turns: Size) {
  require turns <= before.size and turns <= one.size and turns <= other.size
  require every k in 0..turns { one[k].load == other[k].load }
  claim every camp: Camp {
    all_handed_in(before, one, camp, turns) == all_handed_in(before, other, camp, turns)
  }

  if turns > 0 { same_loads_same_count(before, one, other, turns - 1) }
}
