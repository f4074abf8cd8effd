// The figures that the page shows, and the order that stands.
import ./rules/expedition { Expedition }
import ./rules/navigator { Order }
import ./rules/valley { Camp }

// `stocks` has the packs in each camp.
pub data Tally {
  waiting: Int,
  carried: Int,
  delivered: Int,
  supplied: Int,
  hauling_out: Int,
  rescued: Int,
  stocks: List<Int>,
  order: Order,
}

pub fn Tally.of(trip: Expedition) -> Tally {
  // The three counts that the viewer reads add up to all the packs that there are.
  claim result.waiting + result.carried + result.delivered == result.supplied
  claim result.hauling_out + result.rescued == trip.falls
  claim result.order == trip.order

  Tally {
    waiting: trip.books.waiting.sum(),
    carried: trip.carried(),
    delivered: trip.books.delivered.sum(),
    supplied: trip.books.supplied,
    hauling_out: trip.falls - trip.rescues,
    rescued: trip.rescues,
    stocks: Camp.all.map(camp => Int(trip.books.stock(camp))),
    order: trip.order,
  }
}
