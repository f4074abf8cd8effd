// What the viewer has chosen, and what the pointer is doing with it.
import browser
import shading { Vec2, vec2 }
import extra/gestures
import ./logbook { Logbook }
import ./picture/air { Ring }
import ./picture/scene { Preview, Sight }
import ./rules/ladders
import ./rules/navigator { Order }
import ./rules/weather
import ./viewpoint
import ./world { World }

pub table Tool | label: Str | hint: Str {
  look         | "Look"     | "Tap a party to follow it. Drag to move about, and scroll or pinch to zoom."
  warm         | "Warm"     | "Hold over a busy track. The hidden bridges thin, and the next party finds out."
  snow         | "Snow"     | "Hold to bring snow. It mends bridges, but buries the tracks and flags."
  ladder       | "Ladder"   | "Tap by a crack to lay a ladder, or on one to lift it. There are six."
}

pub table Pace | label: Str | speed: F32 {
  paused       | "Pause"    | 0.0
  playing      | "Play"     | 1.0
  fast         | "Fast"     | 4.0
}

pub var tool = Tool.warm
pub var pace = if prefers_stillness() { Pace.paused } else { :playing }
pub var shows_bridges = false

// Where the pointer is in the window, unless it has left or was a finger that has lifted.
pub var pointer: Vec2? = none

// Someone with only a keyboard steers the view, and uses the tool in the middle of it.
var is_aiming_by_keys = false

var pointers = gestures.Pointers.new()

// Whether the tool is being held down. A second finger, or another button, moves the view instead.
var is_using_tool = false

// A pinch begins with one finger. In the past, a finger waits this many seconds for another before
// it uses its tool, or zooming would begin a new try.
const pinch_time: F32 = 0.25
var pinch_time_left: F32 = 0.0

type Request =
  | tap(tool: Tool, place: Vec2)
  | order(Order)
  | go_to(second: Int)
  | go_to_present
  | try_again

// What's been asked since the last frame. That may be a while ago, if the page is waiting for a
// GPU.
var requests: List<Request> = []

fn prefers_stillness() -> Bool {
  window.match_media("(prefers-reduced-motion: reduce)").matches
}

pub fn set_tool(chosen: Tool) { @tool = chosen }
pub fn toggle_bridges() { @shows_bridges = not @shows_bridges }
pub fn set_pace(chosen: Pace) { @pace = chosen }

pub fn give_order(order: Order) { @requests.push(:order(order)) }
pub fn go_to(second: Int) { travel(:go_to(second)) }
pub fn go_to_present() { travel(:go_to_present) }
pub fn try_again() { @requests.push(:try_again) }

fn travel(request: Request) {
  // Each journey takes a moment, so of several in a row only the last is made.
  if @requests.last() is some(:go_to(_) | :go_to_present) { _ = @requests.pop() }
  @requests.push(request)
  @pace = :paused

  // A tool that was still held down would begin a new try at once.
  (@is_using_tool, @pointers) = (false, gestures.Pointers.new())
}

// Does what the viewer has asked, for one frame of this many seconds. Returns whether the world
// has gone to another time.
pub fn apply(edit book: Logbook, seconds: F32) -> Bool {
  if @pinch_time_left > 0.0 and book.is_past() {
    @pinch_time_left -= seconds
  } else if @is_using_tool and @pointer is some(point) {
    brush(edit book, @tool, viewpoint.lens.place_under(point), seconds * 2.0)
  }

  asked = replace(edit @requests, [])
  for request in asked {
    match request {
      :tap(:look, place) => viewpoint.follow(book.shown.party_near(place))
      :tap(:ladder, place) => book.use_tool(:ladder(place))
      :tap(used, place) => brush(edit book, used, place, 0.8)
      :order(given) => book.use_tool(:order(given))
      :go_to(second) => book.go_to(second)
      :go_to_present => book.go_to_present()
      :try_again => book.try_again()
    }
  }

  asked.any(request => request is :go_to(_) | :go_to_present)
}

fn brush(edit book: Logbook, used: Tool, place: Vec2, amount: F32) {
  match used {
    :warm => book.use_tool(:warm(place, amount))
    :snow => book.use_tool(:snow(place, amount))
    :look | :ladder => {}
  }
}

pub fn sight(shown: World) -> Sight {
  Sight {
    view: viewpoint.lens.view(),
    preview: preview(shown),
    followed: viewpoint.followed,
    shows_bridges: @shows_bridges,
  }
}

fn aim() -> Vec2? {
  if @is_aiming_by_keys { viewpoint.lens.center } else { viewpoint.lens.place_under(try @pointer) }
}

// What the tool would do where it's aimed.
fn preview(shown: World) -> Preview {
  place = aim() else return :nothing
  match @tool {
    :look => :nothing
    :warm | :snow => :ring(Ring { center: place, radius: weather.brush_radius * 0.8 })
    :ladder => match ladders.effect_at(place, shown.trip.glacier, shown.trip.seen) {
      :lift(_) => :ring(Ring { center: place, radius: 1.0 })
      :lay(site) => :ladder(site)
      :nothing => :nothing
    }
  }
}

// ## The keyboard

pub fn press_key(event: KeyEvent) {
  if event.key != "Enter" and not viewpoint.steer(event) { return }
  @is_aiming_by_keys = true

  // Holding the key goes on brushing, as holding the pointer does, but is only one tap.
  if event.key == "Enter" and (not event.repeat or @tool is :warm | :snow) {
    @requests.push(:tap(@tool, viewpoint.lens.center))
  }
}

// This is how the picture hears that it has been tabbed to, and not clicked on.
pub fn lift_key(event: KeyEvent) {
  if event.key == "Tab" { @is_aiming_by_keys = true }
}

pub fn lose_focus() { @is_aiming_by_keys = false }

// ## The pointer

fn point_of(event: PointerEvent) -> Vec2 { vec2(F32(event.x), F32(event.y)) }

pub fn press(event: PointerEvent) {
  @pointers.press(event)
  (@pointer, @is_aiming_by_keys) = (point_of(event), false)
  @is_using_tool = @tool is :warm | :snow and event.button == 0 and @pointers.count() == 1
  @pinch_time_left = if event.touch { pinch_time } else { 0.0 }
}

pub fn move(event: PointerEvent) {
  (@pointer, @is_aiming_by_keys) = (point_of(event), false)
  if @pointers.move(event) is some(motion) and not @is_using_tool { viewpoint.move(motion) }
}

pub fn lift(event: PointerEvent) {
  if @pointers.lift(event) and event.button == 0 {
    @requests.push(:tap(@tool, viewpoint.lens.place_under(point_of(event))))
  }

  @is_using_tool = false
  if event.touch { @pointer = none }
}

pub fn cancel(event: PointerEvent) {
  @pointers.cancel(event)
  (@is_using_tool, @pointer) = (false, none)
}

pub fn leave() { @pointer = none }
