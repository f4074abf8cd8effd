// The helicopter that keeps the depots stocked.
import ./stores { Stores }
import ./valley { Camp }

const low_stock = 600
pub const cargo = 480

// It lets its cargo go halfway through a flight.
pub const flight_ticks = 260

pub type Depot = Camp where it.is_depot
pub type Airlift = idle | flying(depot: Depot, ticks: Int)

// How many packs its next tick brings to a camp.
pub spec fn Airlift.packs_due(self, camp: Camp) -> Int {
  if self is :flying(depot, ticks) and depot == camp and ticks == flight_ticks / 2 {
    cargo
  } else {
    0
  }
}

pub fn Airlift.tick(edit self, edit books: Stores) {
  claim books.signed_out() == old books.signed_out()
  claim every camp: Camp {
    books.stock(camp) == old books.stock(camp) + (old self).packs_due(camp)
  }

  match self {
    :idle => {
      emptiest = Camp.all.filter(camp => camp.is_depot).min_by(camp => books.stock(camp))
      if emptiest is some(depot) and books.stock(depot) < low_stock { self = :flying(depot, 0) }
    }
    :flying(depot, ticks) => {
      if ticks == flight_ticks / 2 { books.supply(depot, cargo) }
      self = if ticks < flight_ticks { :flying(depot, ticks + 1) } else { :idle }
    }
  }
}

test "it flies to whichever depot is emptier, until both have enough" {
  var books = Stores.new(), helicopter = Airlift.idle
  books.supply(:north_depot, 500)
  for _ in 0..flight_ticks { helicopter.tick(edit books) }
  expect (books.stock(:north_depot), books.stock(:south_depot)) == (500, 480)
  for _ in 0..flight_ticks * 9 { helicopter.tick(edit books) }
  expect (books.stock(:north_depot), books.stock(:south_depot)) == (980, 960)
}
