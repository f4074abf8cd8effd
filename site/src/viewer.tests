// Helpers for the tests that open the page: a viewer who works it, reads it and looks at it.
import shading { Vec2, vec2 }
import test_tabs { BoundingBox, BrowserTab, css, open_blank_tab, wait }
import ./camera { Camera }
import ./world { World }

pub const in_the_past = "You're in the past. A tool or order will begin a new try."

// An open page, and a twin of its camera.
pub type Viewer { pub readonly tab: BrowserTab, pub readonly lens: Camera }

pub fn open_at(shown: World) -> Viewer { open("/?second={shown.seconds().to_int_clamped()}") }

// For someone who prefers reduced motion the world begins paused, which keeps it like its twin.
pub fn open(address: Str, has_touch_screen: Bool = false, has_gpu: Bool = true) -> Viewer {
  tab = open_blank_tab()
  if has_gpu { tab.add_gpu() }
  if has_touch_screen { tab.add_touch_screen() }
  tab.resize(960, 540)
  tab.set_reduced_motion(true)
  tab.set_gpu_drawing(false)
  tab.visit(address)
  wait(100ms)
  var lens = Camera.new()
  lens.resize(vec2(960.0, 540.0))
  Viewer { tab, lens }
}

// ## Reading the panels

// Waiting, carried, delivered, hauling out and rescued.
pub fn Viewer.counts(self) -> List<Text> { @tab.texts(css(".ledger dd")) }
pub fn Viewer.hint(self) -> Text { @tab.texts(css(".hint")).join(" ") }
pub fn Viewer.notice(self) -> List<Text> { @tab.texts(css(".past p")) }

// ## Buttons and keys

pub fn Viewer.press(self, button: Str) {
  @tab.click(button)
  wait(40ms)
}

pub fn Viewer.press_keys(self, keys: [Str]) {
  for key in keys { @tab.press(key) }
  wait(40ms)
}

pub fn Viewer.tab_to(self, target: Str) {
  for _ in 0..30 {
    if @tab.is_focused(target) { return }
    @tab.press("tab")
  }

  panic("Tab never reaches {target}")
}

// ## The view and the pointer

pub fn Viewer.resize(edit self, width: Int, height: Int) {
  @tab.resize(width, height)
  @lens.resize(vec2(F32(width), F32(height)))
  wait(40ms)
}

pub fn Viewer.show_all(edit self) {
  if @tab.is_enabled("Show all") { @tab.click("Show all") }
  @lens.show_all()
  wait(40ms)
}

// Brings a place near to the middle of the window, at eight times the size.
pub fn Viewer.zoom_in(edit self, place: Vec2) {
  if @tab.is_enabled("Show all") { @tab.click("Show all") }
  @tab.click("Look")
  for _ in 0..3 { @tab.click("Zoom in") }
  @lens.show_all()
  @lens.zoom_by(8.0)
  middle = @lens.window / 2.0
  for _ in 0..24 {
    pull = (middle - @lens.point_over(place)).map(x => x.round().clamp(-200.0, 200.0))
    if pull.length() < 50.0 { break }
    @point_at(middle)
    @tab.pointer_down()
    @point_at(middle + pull)
    @tab.pointer_up()
    @lens.drag(middle, middle + pull, 1.0)
  }
}

pub fn Viewer.touch(self, tool: Str, place: Vec2, time: Duration = 20ms) {
  @tab.click(tool)
  @point_at(@lens.point_over(place))
  @touch_here(time)
}

pub fn Viewer.touch_here(self, time: Duration) {
  @tab.pointer_down()
  wait(time)
  @tab.pointer_up()
  wait(40ms)
}

// Presses whatever is uppermost in the middle of a box.
pub fn Viewer.press_middle(self, box: BoundingBox, has_finger: Bool, time: Duration = 20ms) {
  (x, y) = (box.x + box.width / 2.0, box.y + box.height / 2.0)
  if has_finger {
    @tab.finger_down(css("main"), x, y)
    wait(time)
    @tab.finger_up()
    wait(40ms)
  } else {
    @tab.point_at(css("main"), x, y)
    @touch_here(time)
  }
}

fn Viewer.point_at(self, point: Vec2) { @tab.point_at(css("canvas"), F64(point.x), F64(point.y)) }

// ## The strip, which has to be open

pub fn Viewer.ends(self) -> List<Text> { @tab.texts(css(".axis > span")) }
pub fn Viewer.comparison(self) -> List<Text> { @tab.texts(css(".comparison")) }

pub fn Viewer.shown_second(self) -> Int {
  @tab.attribute("Second", "aria-valuenow")?.to_int() else panic("it has no second")
}

// How far a second is from the left of the strip, in pixels.
pub fn Viewer.x_of(self, second: Int) -> F64 {
  seconds = @ends().map(end => end.replace(" s", "").to_int() else panic("it isn't a second"))
  @tab.bounding_box("Second").width * F64(second - seconds[0]) / F64(seconds[1] - seconds[0])
}

pub fn Viewer.pick(self, second: Int) {
  @tab.point_at("Second", @x_of(second), 10.0)
  @touch_here(0ms)
}

// Plays at Fast, and pauses within the given second.
pub fn Viewer.play_until(self, second: Int) {
  @tab.set_frame_rate(5)
  @tab.click("Fast")
  while @shown_second() < second { wait(200ms) }
  @tab.click("Pause")
  @tab.set_frame_rate(60)
  wait(250ms)
}

// Opens the strip if need be, plays past a second, and goes back to just where that began.
pub fn Viewer.play_and_pick(self, second: Int) {
  if @tab.count(css(".logbook")) == 0 { @press("Logbook") }
  @play_until(second + 1)
  @pick(second)
}

// ## The picture

// Drawing in software is slow, so it's only turned on for the frames that are looked at.
pub fn Viewer.draw(self) {
  @tab.set_gpu_drawing(true)
  wait(17ms)
  @tab.set_gpu_drawing(false)
}

pub data Color { r: Int, g: Int, b: Int }

pub fn Viewer.color_at(self, place: Vec2) -> Color {
  point = @lens.point_over(place)
  seen = @tab.color_at(css("canvas"), F64(point.x), F64(point.y))
  Color { r: seen.r, g: seen.g, b: seen.b }
}

// A hundred colors from the square of this width round a place.
pub fn Viewer.colors_round(self, place: Vec2, width: F32) -> List<Color> {
  List.filled_by(
    100,
    k => @color_at(place + (vec2(F32(k % 10), F32(k / 10)) - 4.5) * (width / 10.0)),
  )
}

// The colors of a few pixels to each side of a place, across a thin line that runs `along`.
pub fn Viewer.colors_across(self, place: Vec2, along: Vec2) -> List<Color> {
  half_pixel = along.normalize_or_zero().perpendicular() * (0.5 / @lens.pixels_per_cell())
  List.filled_by(7, k => @color_at(place + half_pixel * F32(k - 3)))
}

pub fn Color.is_rope(self) -> Bool { 120 < @r < 200 and @g < @r - 30 and @b < @r - 20 }
pub fn Color.is_probe(self) -> Bool { max(@r, @b) < 150 and (@r - @b).abs() < 30 }
pub fn Color.is_snow(self) -> Bool { @r > 150 and @b > 200 and @b >= @g >= @r }
pub fn Color.is_blue_ice(self) -> Bool { @r < 90 and @b > @r + 60 }
pub fn Color.is_pack(self) -> Bool { @r > 200 and 90 < @g < 190 and @b < 110 }
pub fn Color.is_red(self) -> Bool { @r > 190 and @g < 90 and @b < 100 }
pub fn Color.is_yellow(self) -> Bool { @r > 190 and @g > 170 and @b < 90 }
