// Names for the moments within a tick, for claims to use. The page never runs this.
part of expedition

// The expedition as the next tick reaches party k's turn.
pub spec fn Expedition.at_turn(self, k: Size) -> Expedition {
  if k == 0 { @after_weather() } else { @at_turn(k - 1).after_turn(k - 1) }
}

// Its next tick gets through this many turns with no panic.
pub spec fn Expedition.survives_turns(self, turns: Size) -> Bool {
  (@after_weather() returns _) and every k in 0..turns { @at_turn(k).after_turn(k) returns _ }
}

pub fn Expedition.chart_of(self, k: Size) -> read Chart {
  @charts[@parties[k].navigator.route.number()]
}

pub fn Expedition.after_weather(take self) -> Expedition {
  @pass_time()
  self
}

pub fn Expedition.after_turn(take self, k: Size) -> Expedition {
  @move_party(k)
  self
}

pub fn Expedition.after_falls(take self) -> Expedition {
  @catch_falls()
  self
}

pub fn Expedition.after_tick(take self) -> Expedition {
  @tick()
  self
}

// They're the same in everything but their ice.
pub spec fn Expedition.looks_like(self, other: Expedition) -> Bool {
  identical(@seen, other.seen)
    and identical(@charts, other.charts)
    and identical(@parties, other.parties)
    and identical(@rng, other.rng)
    and identical(@next_departures, other.next_departures)
    and identical(@books, other.books)
    and identical(@helicopter, other.helicopter)
    and identical(@sky, other.sky)
    and @order == other.order
    and (@falls, @rescues) == (other.falls, other.rescues)
}

pub spec fn Expedition.differs_only_in_order(self, other: Expedition) -> Bool {
  identical(self, Expedition { ..other, order: @order })
}
