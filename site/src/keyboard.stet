// The keys that work on the glacier while it has the focus. help.stet has the page's shortcuts.
import ./controls
import ./requests
import ./viewpoint

// Someone with only a keyboard steers the view, and uses the tool in the middle of it.
pub var is_aiming = false

pub fn press(event: KeyEvent) {
  if event.key != "Enter" and not viewpoint.steer(event) { return }
  @is_aiming = true

  // Holding the key goes on brushing, as holding the pointer does, but is only one tap.
  if event.key == "Enter" and (not event.repeat or controls.tool.is_brush()) {
    requests.add(:tap(controls.tool, viewpoint.lens.center))
  }
}

// This is how the picture hears that it has been tabbed to, and not clicked on.
pub fn lift(event: KeyEvent) {
  if event.key == "Tab" { @is_aiming = true }
}

pub fn stop_aiming() { @is_aiming = false }
