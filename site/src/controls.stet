// What the viewer does with the pointer, and the camera that it moves.
import browser
import shading { Vec2, vec2 }
import extra/gestures { Motion }
import ./camera { Camera }

pub table Pace | label: Str | speed: F32 {
  paused       | "Pause"    | 0.0
  walking      | "Play"     | 1.0
  hurried      | "Fast"     | 4.0
}

pub var pace = if window.match_media("(prefers-reduced-motion: reduce)").matches {
  Pace.paused
} else {
  :walking
}

pub var lens = Camera.new()
var pointers = gestures.Pointers.new()

pub fn set_pace(chosen: Pace) { @pace = chosen }

pub fn resize(size: Vec2) {
  if size != @lens.window { @lens.resize(size) }
}

// A scale of 0 asks for the whole glacier.
pub fn zoom_by(scale: F64) {
  if scale == 0.0 { @lens.show_all() } else { @lens.zoom_by(F32(scale)) }
}

pub fn move_view(motion: Motion) {
  to = vec2(F32(motion.x), F32(motion.y))
  @lens.drag(to - vec2(F32(motion.dx), F32(motion.dy)), to, F32(motion.scale))
}

pub fn press(event: PointerEvent) { @pointers.press(event) }

pub fn move(event: PointerEvent) {
  if @pointers.move(event) is some(motion) { move_view(motion) }
}

pub fn lift(event: PointerEvent) { @pointers.lift(event) }
pub fn cancel(event: PointerEvent) { @pointers.cancel(event) }

pub fn turn_wheel(event: PointerEvent) {
  event.prevent_default()
  move_view(gestures.wheel(event, always_zooms: true))
}

pub fn steer(event: KeyEvent) {
  move_view(gestures.key(event, F64(@lens.window.x), F64(@lens.window.y)) else return)
}
