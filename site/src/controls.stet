// What the viewer does with the pointer, and the camera that it moves.
import shading { Vec2, vec2 }
import extra/gestures { Motion }
import ./camera { Camera }

pub var lens = Camera.new()
var pointers = gestures.Pointers.new()

pub fn resize(window: Vec2) {
  if window != @lens.window { @lens.resize(window) }
}

pub fn zoom_by(scale: F64) { @lens.zoom_by(F32(scale)) }

pub fn move_view(motion: Motion) {
  to = vec2(F32(motion.x), F32(motion.y))
  @lens.drag(to - vec2(F32(motion.dx), F32(motion.dy)), to, F32(motion.scale))
}

pub fn press(event: PointerEvent) { @pointers.press(event) }

pub fn move(event: PointerEvent) {
  if @pointers.move(event) is some(motion) { move_view(motion) }
}

pub fn lift(event: PointerEvent) { @pointers.lift(event) }
pub fn cancel(event: PointerEvent) { @pointers.cancel(event) }

pub fn turn_wheel(event: PointerEvent) {
  event.prevent_default()
  move_view(gestures.wheel(event, always_zooms: true))
}

pub fn steer(event: KeyEvent) {
  move_view(gestures.key(event, F64(@lens.window.x), F64(@lens.window.y)) else return)
}
