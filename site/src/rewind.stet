// Where in time the page is, and the ways in which the viewer can change that.
import ./controls
import ./logbook { Comparison, Logbook }
import ./plot { FallMark, Plot }
import ./pointer
import ./requests { Request }
import ./viewpoint

pub const seconds_back = 10
const seconds_before_fall = 3

pub var is_open = false
pub var is_past = false

// These are whole seconds. One that's picked counts as shown at once, though the world only goes
// there at the next frame, so that quick presses add up.
pub var second = 0
pub var oldest = 0
pub var present = 0
pub var furthest = 0

// These are only kept up while the strip is open.
pub var current = Plot {}
pub var abandoned = Plot {}
pub var comparison: Comparison? = none

// The plots change only when one of these does: the present's whole second, the number of falls up
// to the present, and the number of changes that the viewer has made to the diary.
data Edition { second: Int, falls: Int, edits: Int }

var plotted: Edition? = none

pub fn toggle() { @is_open = not @is_open }

pub fn keep_up(book: Logbook) {
  (@is_past, @second) = (book.is_past(), book.second())
  (@oldest, @present, @furthest) = (book.oldest(), book.current.last_second(), book.furthest)
  if not @is_open { return }
  if book.comparison() != @comparison { @comparison = book.comparison() }

  // Drawing the plots at every frame would slow the page.
  falls = book.current.entry(book.current.last()).falls
  latest = Edition { second: @present, falls, edits: book.edits }
  if @plotted == latest { return }
  @plotted = latest
  @current = Plot.of(book.current, @oldest)
  @abandoned = if book.abandoned is some(record) { Plot.of(record, @oldest) } else { Plot {} }
}

pub fn pick(wanted: Int) {
  @second = wanted.clamp(@oldest, @present)
  travel(:go_to(@second))
}

pub fn go_back() { pick(@second - seconds_back) }

pub fn watch(fall: FallMark) {
  pick(fall.second - seconds_before_fall)
  viewpoint.follow(fall.party)
}

pub fn go_to_present() {
  @second = @present
  travel(:go_to_present)
}

pub fn try_again() { requests.add(:try_again) }

fn travel(journey: Request) {
  requests.add(journey)
  controls.set_pace(:paused)

  // A tool that was still held down would begin a new try at once.
  pointer.let_go()
}
