// The packs that lie in the camps.
import ./party { Load }
import ./valley { Camp }

// Both lists have a count for each camp. `supplied` is all that has ever been brought to a depot.
pub type Stores {
  pub readonly waiting: List<Size>,
  pub readonly delivered: List<Size>,
  pub readonly supplied: Size = 0,
}
  claim @waiting.size == @delivered.size == Camp.all.size
  // Packs wait only at depots, and count as delivered only at high camps.
  claim every camp: Camp {
    if camp.is_depot { @delivered[Int(camp)] == 0 } else { @waiting[Int(camp)] == 0 }
  }

pub fn Stores.new() -> Stores {
  Stores { waiting: List.filled(Camp.all.size, 0), delivered: List.filled(Camp.all.size, 0) }
}

// The packs that have left a depot and not yet reached a high camp, by the stores' own books.
pub spec fn Stores.signed_out(self) -> Int { @supplied - @waiting.sum() - @delivered.sum() }

pub fn Stores.stock(self, camp: Camp) -> Size {
  if camp.is_depot { @waiting[Int(camp)] } else { @delivered[Int(camp)] }
}

pub fn Stores.supply(edit self, depot: Camp, packs: u16) {
  proved require depot.is_depot
  claim @signed_out() == old @signed_out()

  @waiting[Int(depot)] += packs
  @supplied += packs
}

// A party hands in what it has, and is given what it's to leave with: as much as it can carry at a
// depot, and nothing at a high camp.
pub fn Stores.exchange(edit self, camp: Camp, brought: Load) -> Load {
  claim @signed_out() == old @signed_out() - brought + result
  claim @supplied == old @supplied
  claim every other: Camp {
    @stock(other) == old @stock(other) + (if other == camp { brought - result } else { 0 })
  }

  claim @delivered.sum() == old @delivered.sum() + (if camp.is_depot { 0 } else { brought })
  claim result == if camp.is_depot { min(old @stock(camp) + brought, party.rope_size) } else { 0 }

  if not camp.is_depot {
    @delivered[Int(camp)] += brought
    return 0
  }

  load = min(@waiting[Int(camp)] + brought, party.rope_size)
  @waiting[Int(camp)] += brought - load
  load
}

test "a depot hands out what it has, and a high camp keeps what it's brought" {
  var books = Stores.new()
  books.supply(:south_depot, 6)
  expect books.exchange(:north_depot, 0) == 0
  expect books.exchange(:south_depot, 0) == 4
  expect books.exchange(:south_depot, 0) == 2
  expect books.exchange(:dome_camp, 4) == 0
  expect Camp.all.map(camp => books.stock(camp)) == [0, 0, 0, 4, 0]
}
