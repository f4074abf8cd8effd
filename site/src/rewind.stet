// Where in time the page is, and the ways in which the viewer can change that.
import ./controls
import ./logbook { Comparison, Logbook }
import ./plot { Fall, Plot }
import ./viewpoint

pub const seconds_back = 10
const seconds_before_fall = 3

pub var is_open = false
pub var is_past = false

// These are whole seconds. One that's picked counts as shown at once, though the world only goes
// there at the next frame, so that quick presses add up.
pub var second = 0
pub var oldest = 0
pub var present = 0
pub var furthest = 0

// These are only kept up while the strip is open.
pub var current = Plot {}
pub var abandoned = Plot {}
pub var comparison: Comparison? = none
var plotted: (Int, Int, Int)? = none

pub fn toggle() { @is_open = not @is_open }

pub fn keep_up(book: Logbook) {
  (@is_past, @second) = (book.is_past(), book.second())
  (@oldest, @present, @furthest) = (book.oldest(), book.current.last_second(), book.furthest)
  if not @is_open { return }
  if book.comparison() != @comparison { @comparison = book.comparison() }

  // Drawing the plots at every frame would slow the page.
  news = (@present, book.current.entry(book.current.last()).falls, book.edits)
  if @plotted == news { return }
  @plotted = news
  @current = Plot.of(book.current, @oldest)
  @abandoned = if book.abandoned is some(record) { Plot.of(record, @oldest) } else { Plot {} }
}

pub fn pick(wanted: Int) {
  @second = wanted.clamp(@oldest, @present)
  controls.go_to(@second)
}

pub fn go_back() { pick(@second - seconds_back) }

pub fn watch(fall: Fall) {
  pick(fall.second - seconds_before_fall)
  viewpoint.follow(fall.party)
}

pub fn go_to_present() {
  @second = @present
  controls.go_to_present()
}
