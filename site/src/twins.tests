// Helpers for tests that need glacier 1 at some second, with no page. The world is the same on
// every run, so a test of the page can work out from a twin of it what should be there.
import shading { vec2 }
import ./logbook { Logbook }
import ./tally { Tally }
import ./world { World }

// From second 120, a ladder here saves twenty falls.
pub const good_site = vec2(146.5, 73.5)

pub fn twin(second: Int) -> World {
  var shown = World.new(1)
  shown.advance(F32(second))
  shown
}

// The twin at the first whole second, from `earliest` on, at which it has what a test needs.
pub fn twin_when(earliest: Int, is_ready: fn(World) -> Bool) -> World {
  var shown = twin(earliest)
  for _ in 0..200 {
    if is_ready(shown) { return shown }
    shown.advance(1.0)
  }

  panic("it never happened")
}

// A logbook as the page has it, when it's opened at this second.
pub fn opened_at(second: Int) -> Logbook {
  var book = Logbook.new(1)
  book.advance(F32(second))
  book
}

// Waiting, carried, delivered, hauling out and rescued.
pub fn counts_of(shown: World) -> [Int; 5] {
  tally = Tally.of(shown.trip)
  [tally.waiting, tally.carried, tally.delivered, tally.hauling_out, tally.rescued]
}
