import ./rules/fixtures { cell }
import ./twins { good_site, opened_at, twin }

test "the bars and red marks are those of a plain world that's watched second by second" {
  set_time_limit(5m)

  var book = opened_at(280), plain = twin(100)
  expect Plot.of(book.current, book.oldest()).bars[..2]
    == [Bar { from: 100, to: 110, packs: 72 }, Bar { from: 110, to: 120, packs: 96 }]
  book.advance(5.0)
  drawn = Plot.of(book.current, book.oldest())
  var delivered = List<Int>()
  for second in 100..285 {
    before = copy plain.trip
    delivered.push(before.books.delivered.sum())
    plain.advance(1.0)
    fall = drawn.falls.first_where(it => it.second == second)
    expect (fall is not none) == (second >= 105 and plain.trip.falls > before.falls)
    if fall is some(it) {
      expect plain.trip.parties[it.party].is_hauling() and not before.parties[it.party].is_hauling()
      if second == 166 { expect plain.trip.parties[it.party].at == cell(158, 64) }
    }
  }

  delivered.push(plain.trip.books.delivered.sum())
  expect drawn.marks == []
    and drawn.bars == List.filled_by(19, k => {
      (from, to) = (k * 10, min(k * 10 + 10, 185))
      Bar { from: 100 + from, to: 100 + to, packs: delivered[to] - delivered[from] }
    })
}

test "each tool marks the second that it's used in, and a new try keeps only the earlier marks" {
  var book = opened_at(2)
  book.use_tool(:ladder(good_site))
  book.advance(1.9375)
  for _ in 0..100 { book.use_tool(:warm(good_site, 0.1)) }
  book.use_tool(:snow(good_site, 0.1))
  book.use_tool(:warm(good_site, 0.1))
  marks = [
    Mark { second: 2, kind: :ladder },
    Mark { second: 3, kind: :warm },
    Mark { second: 3, kind: :snow },
  ]
  expect Plot.of(book.current, 0).marks == marks
  book.go_to(3)
  book.try_again()
  expect Plot.of(book.current, 0).marks == marks[..1]
  expect Plot.of(book.abandoned else panic("one was abandoned"), 0).marks == marks
}

test "a change of order marks its second, and the order that stands marks none" {
  var book = opened_at(2)
  book.use_tool(:order(:usual))
  for _ in 0..2 {
    book.advance(1.5)
    book.use_tool(:order(:careful))
  }

  expect Plot.of(book.current, 0).marks == [Mark { second: 3, kind: :order }]
}

test "a comparison says more, fewer or as many" {
  expect describe(Comparison { second: 160, delivered: 0, falls: -9 })
    == "At second 160: as many packs delivered and 9 fewer falls, compared with the last try."
  expect describe(Comparison { second: 7, delivered: -1200, falls: 1 })
    == "At second 7: 1,200 fewer packs delivered and 1 more fall, compared with the last try."
}
