// Which part of the valley the window shows.
import shading { Camera2d, Vec2, vec2 }
import ./rules/grid
import ./rules/valley { Camp }

// The picture goes on into the mountains, beyond the rows that the rules use.
const mountain_rows = 30

pub const scenery = Camera2d {
  top_left: vec2(0.0, F32(-mountain_rows)),
  size: vec2(F32(grid.columns), F32(grid.rows + 2 * mountain_rows)),
}

const middle = scenery.top_left + scenery.size / 2.0

pub const closest_zoom: F32 = 12.0

// The camps, down to the top of the last label, are within this many rows about the middle.
const camp_rows: F32 = 75.0

// The counts above the camps take this many pixels, and so do a label and the zoom buttons below.
const margin: F32 = 64.0

// `window` is in CSS pixels. At a zoom of 1, the scenery just covers it. A tall window or a very
// wide one needs less than that to show all of the camps.
pub type Camera {
  pub readonly center: Vec2 = middle,
  pub readonly zoom: F32 = 1.0,
  pub readonly window: Vec2 = vec2(1280.0, 720.0),
}

pub fn Camera.new() -> Camera { Camera {} }

fn Camera.covering_scale(self) -> F32 {
  max(@window.x / scenery.size.x, @window.y / scenery.size.y)
}

pub fn Camera.pixels_per_cell(self) -> F32 { @covering_scale() * @zoom }

pub fn Camera.widest_zoom(self) -> F32 {
  clear_height = max(@window.y - 2.0 * margin, @window.y / 2.0)
  min(@window.x / scenery.size.x, clear_height / camp_rows) / @covering_scale()
}

pub fn Camera.is_showing_all(self) -> Bool {
  @zoom == @widest_zoom() and (@center - middle).length() * @pixels_per_cell() < 0.5
}

pub fn Camera.view(self) -> Camera2d {
  size = @window / @pixels_per_cell()
  Camera2d { top_left: @center - size / 2.0, size }
}

// The place in the valley that's at this point of the window.
pub fn Camera.place_under(self, point: Vec2) -> Vec2 {
  @view().top_left + point / @pixels_per_cell()
}

pub fn Camera.point_over(self, place: Vec2) -> Vec2 {
  (place - @view().top_left) * @pixels_per_cell()
}

// A view that has backed away to show all of the camps goes on showing them.
pub fn Camera.resize(edit self, window: Vec2) {
  has_backed_away = @zoom < 1.0 and @is_showing_all()
  @window = window.max(vec2(1.0, 1.0))
  @zoom = if has_backed_away { @widest_zoom() } else { max(@zoom, @widest_zoom()) }
  @look_at(@center)
}

// What was under `from` ends up under `to`, and `scale` times as large, as far as the edges allow.
pub fn Camera.drag(edit self, from: Vec2, to: Vec2, scale: F32) {
  held = @place_under(from)
  @zoom = (@zoom * scale).clamp(@widest_zoom(), closest_zoom)
  @look_at(@center + held - @place_under(to))
}

pub fn Camera.zoom_by(edit self, scale: F32) { @drag(@window / 2.0, @window / 2.0, scale) }

pub fn Camera.show_all(edit self) { (@center, @zoom) = (middle, @widest_zoom()) }

// If the view is wider or taller than the scenery, the scenery stays in the middle of it.
pub fn Camera.look_at(edit self, place: Vec2) {
  half = @view().size.min(scenery.size) / 2.0
  @center = place.max(scenery.top_left + half).min(scenery.top_left + scenery.size - half)
}

// A part of the valley in cells, or of the window in pixels. It `reach`es this far to each side.
pub data Area { middle: Vec2, reach: Vec2 }

// Moves the view as little as it can to bring a subject into a clearing in the window, with a
// `border` of this many cells if there's room. It backs away if the subject wouldn't fit, and may
// look past the scenery's edge.
pub fn Camera.keep_in(edit self, clearing: Area, subject: Area, border: F32) {
  fit = clearing.reach / subject.reach / @covering_scale()
  @zoom = min(@zoom, max(min(fit.x, fit.y), @widest_zoom()))
  slack = (clearing.reach / @pixels_per_cell() - subject.reach - border).max(Vec2.zero())
  astray = subject.middle - @place_under(clearing.middle)
  @center += astray - astray.min(slack).max(-slack)
}

test "zooming keeps the same place under the pointer" {
  var lens = Camera.new()
  point = vec2(900.0, 200.0)
  place = lens.place_under(point)
  lens.drag(point, point, 4.0)
  expect lens.zoom == 4.0
  expect (lens.point_over(place) - point).length() < 0.01
}

test "the view never leaves the scenery, unless it has backed away and holds it in the middle" (
  width: u16,
  height: u16,
  drags: [(i16, i16, u8)],
) {
  var lens = Camera.new()
  lens.resize(vec2(F32(width), F32(height)))
  for (x, y, tenths) in drags {
    lens.drag(Vec2.zero(), vec2(F32(x), F32(y)), F32(tenths) / 10.0)
  }

  corner = lens.view().top_left - scenery.top_left
  beyond = corner + lens.view().size - scenery.size
  expect (corner.x > -0.01 and beyond.x < 0.01) or (lens.zoom < 1.0 and lens.center.x == middle.x)
  expect (corner.y > -0.01 and beyond.y < 0.01) or (lens.zoom < 1.0 and lens.center.y == middle.y)
}

test "in any window, and wherever the view was, Show all brings every camp into it" (
  width: u16,
  height: u16,
  drags: [(i16, i16, u8)],
) {
  var lens = Camera.new()
  lens.resize(vec2(F32(width), F32(height)))
  for (x, y, tenths) in drags {
    lens.drag(Vec2.zero(), vec2(F32(x), F32(y)), F32(tenths) / 10.0)
  }

  lens.show_all()
  for camp in Camp.all {
    point = lens.point_over(camp.place())
    expect 0.0 < point.x < lens.window.x and 0.0 < point.y < lens.window.y
  }
}

test "a phone that's showing all of the camps still does when it's turned" {
  var lens = Camera.new()
  lens.resize(vec2(390.0, 780.0))
  expect lens.zoom == 1.0 and not lens.is_showing_all()
  lens.show_all()
  for window in [vec2(780.0, 390.0), vec2(390.0, 780.0)] {
    lens.resize(window)
    expect lens.is_showing_all()
  }
}

test "wherever the view was, a subject is brought wholly into a clearing, and then left there" (
  drags: [(i16, i16, u8)],
  place: (u8, u8),
  cells: (u8, u8),
  top: u8,
  height: u8,
) {
  var lens = Camera.new()
  lens.resize(vec2(568.0, 568.0))
  for (x, y, tenths) in drags {
    lens.drag(Vec2.zero(), vec2(F32(x), F32(y)), F32(tenths) / 10.0)
  }

  reach = vec2(276.0, 25.0 + F32(height) / 2.0)
  clearing = Area { middle: vec2(8.0, F32(top)) + reach, reach }
  subject = Area {
    middle: vec2(F32(place.0), F32(place.1)),
    reach: vec2(F32(cells.0), F32(cells.1)) / 40.0 + 0.4,
  }

  lens.keep_in(clearing, subject, 1.5)
  for corner in [subject.middle - subject.reach, subject.middle + subject.reach] {
    beyond = (lens.point_over(corner) - clearing.middle).abs() - clearing.reach
    expect max(beyond.x, beyond.y) < 0.1
  }

  var again = copy lens
  again.keep_in(clearing, subject, 1.5)
  expect again.zoom == lens.zoom and (again.center - lens.center).length() < 0.001
}
