// The proof that an order changes only which tracks a party trusts. The page never runs this.
import ./chart { Chart }
import ./expedition { Expedition, party_count }
import ./ice { Ice }
import ./ignorance { Trial, after_own_turn, ice_after, trial_of }
import ./navigator { Order }
import ./party { Party }
import ./surface { Surface }

// Give a party the same turn under two orders. Whatever it trusts, it leaves the same ice and
// surface, and has the same place, load and route. If it's busy, it trusts the same too.
pub proof fn an_order_moves_nothing(start: Trial, order: Order, glacier: Ice, way: Chart) {
  spec other = Trial { ..start, order }

  require start.team.fits(glacier)
  require after_own_turn(start, glacier, way) returns _,
    after_own_turn(other, glacier, way) returns _
  require ice_after(start, glacier, way) returns _, ice_after(other, glacier, way) returns _

  spec (this, that) = (after_own_turn(start, glacier, way), after_own_turn(other, glacier, way))
  claim identical(ice_after(start, glacier, way), ice_after(other, glacier, way))
  claim identical(this.seen, that.seen) and identical(this.team.navigator, that.team.navigator)
  claim (this.team.at, this.team.load) == (that.team.at, that.team.load)
  claim if is_busy(start.team, start.seen) { this.team.is_trusting() == that.team.is_trusting() }
}

// Its turn has no choice of step in it. A probe that it had already tried may be given up for one.
spec fn is_busy(team: Party, seen: Surface) -> Bool {
  match team.task {
    :probing(cell) => team.ticks_left == 0 or not team.tried.has(cell) or team.is_closed_in(seen)
    :hauling => true
    else => team.ticks_left > 0
  }
}

// If it trusts the snow ahead under both orders or under neither, then its turn leaves the whole
// expedition just the same.
pub proof fn an_order_changes_only_trust(trip: Expedition, order: Order, k: Size) {
  require k < party_count
  require trip.after_turn(k) returns _, under(order, trip).after_turn(k) returns _

  spec (this, that) = (trip.after_turn(k), under(order, trip).after_turn(k))

  require this.parties[k].is_trusting() == that.parties[k].is_trusting()

  claim this.differs_only_in_order(that)

  // The party's own part of the turn comes first, and the rest follows from that.
  (own, glacier, way) = (trial_of(trip, k), trip.glacier, trip.chart_of(k))
  an_order_moves_nothing(own, order, glacier, way)
  prove this.parties[k].is_trusting() == after_own_turn(own, glacier, way).team.is_trusting()
  prove that.parties[k].is_trusting()
    == after_own_turn(Trial { ..own, order }, glacier, way).team.is_trusting()
  same_trust_same_party(own, order, glacier, way)
  prove identical(this.glacier, that.glacier)
  prove identical(this.seen.is_hole, that.seen.is_hole)
  prove this.seen.now == that.seen.now
  prove identical(this.books, that.books)
  prove identical(this.parties[k], that.parties[k])
  prove identical(this.parties, that.parties)
  prove identical(this.seen, that.seen)
}

proof fn same_trust_same_party(start: Trial, order: Order, glacier: Ice, way: Chart) {
  spec other = Trial { ..start, order }

  require start.team.fits(glacier)
  require after_own_turn(start, glacier, way) returns _,
    after_own_turn(other, glacier, way) returns _

  spec (this, that) = (after_own_turn(start, glacier, way), after_own_turn(other, glacier, way))

  require this.team.is_trusting() == that.team.is_trusting()

  claim identical(this.team, that.team)
}

// The rest of a tick, before and after the turns, takes no notice of the order.
pub proof fn nothing_else_hears_an_order(trip: Expedition, order: Order) {
  spec other = under(order, trip)
  claim if (trip.after_weather() returns _) and (other.after_weather() returns _) {
    trip.after_weather().differs_only_in_order(other.after_weather())
  }

  claim if (trip.after_falls() returns _) and (other.after_falls() returns _) {
    trip.after_falls().differs_only_in_order(other.after_falls())
  }
}

fn under(order: Order, take trip: Expedition) -> Expedition {
  trip.order = order
  trip
}
