// The page's camera, and the party that it's following, if any.
import page
import shading { Vec2, exp, vec2 }
import extra/gestures { Motion }
import ./camera { Area, Camera }
import ./rope { Rope }
import ./rules/party { rope_size }
import ./story
import ./world { World }

const following_zoom: F32 = 6.0

// In cells. A climber is drawn no further than this from its place.
const climber_reach: F32 = 0.4

pub var lens = Camera.new()
pub var followed: Int? = none

// What the party that's followed is doing.
pub var caption: Text? = none

// The camera closes in on a party that's picked, until it's near or the viewer zooms for
// themselves.
var is_closing_in = false
var wants_rescue = false

pub fn follow(party: Int?) {
  (@followed, @is_closing_in, @wants_rescue) = (party, true, false)
}

pub fn watch_rescue() { @wants_rescue = true }

// Moves the camera on by one frame of this many seconds.
pub fn keep_up(shown: World, seconds: F32, is_strip_open: Bool) {
  if @wants_rescue and shown.recent_fall() is some(fallen) { follow(fallen) }
  @caption = if @wants_rescue {
    "Waiting for the next fall. A warm slope will bring one sooner."
  } else {
    @followed.map(k => story.tell(shown.trip.parties[k], shown.trip.seen))
  }

  line = shown.ropes[@followed else return]
  ease_toward(line.place(1, shown.unspent), seconds)

  // The open strip may cover the middle of the window, where the party would otherwise be.
  if is_strip_open { keep_in_clearing(line, shown.unspent) }
}

fn ease_toward(place: Vec2, seconds: F32) {
  ease = 1.0 - exp(-4.0 * seconds)
  if @is_closing_in and @lens.zoom < following_zoom {
    @lens.zoom_by((following_zoom / @lens.zoom).pow(ease * 0.6))
  }

  @lens.look_at(@lens.center.mix(place, ease))
}

// What the panels above and below it leave of the window.
pub view Clearing(children: view()) { <div class="clearing">children()</div> }

fn keep_in_clearing(line: Rope, blend: F32) {
  clearing = page.rect(".clearing") else return
  var low = line.place(0, blend), high = low
  for k in 1..rope_size {
    (low, high) = (low.min(line.place(k, blend)), high.max(line.place(k, blend)))
  }

  reach = vec2(F32(clearing.width), F32(clearing.height)) / 2.0
  @lens.keep_in(
    Area { middle: vec2(F32(clearing.x), F32(clearing.y)) + reach, reach },
    Area { middle: low.mix(high, 0.5), reach: (high - low) / 2.0 + climber_reach },
    border: 1.5,
  )
}

pub fn resize(size: Vec2) {
  if size != @lens.window { @lens.resize(size) }
}

// A scale of 0 asks for the whole glacier, and so does zooming out from as far as the view goes.
pub fn zoom_by(scale: F64) {
  @is_closing_in = false
  if scale == 0.0 or (scale < 1.0 and @lens.zoom == @lens.widest_zoom()) {
    follow(none)
    @lens.show_all()
  } else {
    @lens.zoom_by(F32(scale))
  }
}

pub fn move(motion: Motion) {
  @is_closing_in = false
  if motion.dx != 0.0 or motion.dy != 0.0 { follow(none) }
  to = vec2(F32(motion.x), F32(motion.y))
  @lens.drag(to - vec2(F32(motion.dx), F32(motion.dy)), to, F32(motion.scale))
}

// The wheel may be over a panel, so this goes by its place in the window.
pub fn turn_wheel(event: PointerEvent) {
  event.prevent_default()
  move(Motion { ..gestures.wheel(event, always_zooms: true), x: event.client_x, y: event.client_y })
}

// Panels that are mostly for reading. They stop a press, as any panel does, but the wheel zooms
// over them as it does over the glacier.
pub view Readouts(children: view()) {
  <div class="readouts" on.wheel={turn_wheel(event)}>children()</div>
}

// Returns whether it's a key that moves the view.
pub fn steer(event: KeyEvent) -> Bool {
  move(gestures.key(event, F64(@lens.window.x), F64(@lens.window.y)) else return false)
  true
}
