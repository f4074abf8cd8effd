// What a mouse or a finger does on the glacier: it taps, holds a brush down, or moves the view.
import shading { Vec2, vec2 }
import extra/gestures
import ./controls
import ./keyboard
import ./logbook { Logbook }
import ./requests
import ./viewpoint

// Where the pointer is in the window, unless it has left or was a finger that has lifted.
var point: Vec2? = none

var pointers = gestures.Pointers.new()

// Whether a brush is being held down. A second finger, or another button, moves the view instead.
var is_brushing = false

// A pinch begins with one finger. In the past, a finger waits this many seconds for another before
// it uses its tool, or zooming would begin a new try.
const pinch_time: F32 = 0.25
var pinch_time_left: F32 = 0.0

// The place in the valley that the pointer is over.
pub fn place() -> Vec2? { viewpoint.lens.place_under(try @point) }

// Goes on with a brush that's held down, for one frame of this many seconds.
pub fn keep_brushing(edit book: Logbook, seconds: F32) {
  if @pinch_time_left > 0.0 and book.is_past() {
    @pinch_time_left -= seconds
  } else if @is_brushing and place() is some(under) {
    controls.tool.brush(edit book, under, seconds * 2.0)
  }
}

// Whatever is held down does nothing more, even as it lifts.
pub fn let_go() { (@is_brushing, @pointers) = (false, gestures.Pointers.new()) }

// ## The canvas's events

fn point_of(event: PointerEvent) -> Vec2 { vec2(F32(event.x), F32(event.y)) }

fn take_aim(event: PointerEvent) {
  @point = point_of(event)
  keyboard.stop_aiming()
}

pub fn press(event: PointerEvent) {
  @pointers.press(event)
  take_aim(event)
  @is_brushing = controls.tool.is_brush() and event.button == 0 and @pointers.count() == 1
  @pinch_time_left = if event.touch { pinch_time } else { 0.0 }
}

pub fn move(event: PointerEvent) {
  take_aim(event)
  if @pointers.move(event) is some(motion) and not @is_brushing { viewpoint.move(motion) }
}

pub fn lift(event: PointerEvent) {
  if @pointers.lift(event) and event.button == 0 {
    requests.add(:tap(controls.tool, viewpoint.lens.place_under(point_of(event))))
  }

  @is_brushing = false
  if event.touch { @point = none }
}

pub fn cancel(event: PointerEvent) {
  @pointers.cancel(event)
  (@is_brushing, @point) = (false, none)
}

pub fn leave() { @point = none }
