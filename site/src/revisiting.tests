// Going back, as a viewer does it on the page.
import shading { Vec2, vec2 }
import test_tabs { BoundingBox, css, wait }
import ./looking { Color, Viewer, open }
import ./plot
import ./twins { good_site, opened_at, twin }

with test_tabs

pub const in_the_past = "You're in the past. A tool or order will begin a new try."

pub fn counts(page: Viewer) -> List<Text> { page.tab.texts(css(".ledger dd")) }
pub fn ends(page: Viewer) -> List<Text> { page.tab.texts(css(".axis > span")) }
pub fn notice(page: Viewer) -> List<Text> { page.tab.texts(css(".past p")) }
fn comparison(page: Viewer) -> List<Text> { page.tab.texts(css(".comparison")) }

pub fn shown_second(page: Viewer) -> Int {
  page.tab.attribute("Second", "aria-valuenow")?.to_int() else panic("it has no second")
}

pub fn press(page: Viewer, button: Str) {
  page.tab.click(button)
  wait(40ms)
}

// How far a second is from the left of the strip, in pixels.
pub fn x_of(page: Viewer, second: Int) -> F64 {
  seconds = ends(page).map(end => end.replace(" s", "").to_int() else panic("it isn't a second"))
  page.tab.bounding_box("Second").width * F64(second - seconds[0]) / F64(seconds[1] - seconds[0])
}

pub fn click_on(page: Viewer, second: Int) {
  page.tab.point_at("Second", x_of(page, second), 10.0)
  page.touch_here(0ms)
}

// Colors from all over the glacier that's in view.
fn picture(page: Viewer) -> List<Color> {
  page.draw()
  List
    .filled_by(6, k => vec2(F32(k % 3) * 50.0 + 46.0, F32(k / 3) * 40.0 + 34.0))
    .flat_map(place => page.colors_round(place, 44.0))
}

test "going back shows what a page opened at that second does, and Now returns" {
  set_time_limit(40m)

  opened_then = picture(open("/?second=160"))
  page = open("/?second=280")
  left = picture(page)
  expect page.tab.count(css(".logbook")) == 0
  press(page, "Logbook")
  expect ends(page) == ["100 s", "280 s"] and notice(page) == []
  expect page.tab.texts(css(".current .bar"))[..2] == ["72", "96"] and comparison(page) == []
  click_on(page, 160)
  expect counts(page) == ["1,264", "1,360", "1,456", "15", "49"] and notice(page) == [in_the_past]
  expect picture(page) == opened_then

  click_on(page, 105)
  press(page, "Back 10 seconds")
  expect shown_second(page) == 100
  press(page, "Play")
  press(page, "Now")
  expect counts(page) == ["1,188", "1,340", "2,512", "1", "119"] and notice(page) == []
  expect page.tab.attribute("Pause", "aria-pressed") == "true" and picture(page) == left
}

test "the strip has nothing before second 0" {
  set_time_limit(10m)

  second = each(0, 40)
  page = open("/?second={second}")
  page.tab.press("o")
  expect ends(page) == ["0 s", "{second} s"]
  for _ in 0..5 { page.tab.click("Back 10 seconds") }
  wait(40ms)
  expect shown_second(page) == 0 and page.tab.is_visible("Now") == (second > 0)
  page.tab.press("o")
  expect page.tab.count(css(".logbook")) == 0
}

test "looking about begins no new try, and nor does a ladder tap that does nothing" {
  set_time_limit(10m)

  var page = open("/?second=280")
  press(page, "Logbook")
  click_on(page, 160)
  page.zoom_in(vec2(11.5, 36.5))
  page.touch("Ladder", vec2(11.5, 36.5))
  page.show_all()
  page.touch(
    "Look",
    twin(160).ropes.map(line => line.place(1, 0.0)).first_where(is_mid)
      else panic("nobody is there"),
  )
  press(page, "Hidden bridges")
  press(page, "Logbook")
  expect notice(page) == [in_the_past] and page.tab.has_text(css(".hint"), " party, ")

  press(page, "Now")
  expect counts(page) == ["1,188", "1,340", "2,512", "1", "119"]
  expect page.tab.has_text(css(".hint"), " party, ")
  for kept in ["Look", "Hidden bridges"] {
    expect page.tab.attribute(kept, "aria-pressed") == "true"
  }
}

fn is_mid(place: Vec2) -> Bool { (place - vec2(96.0, 54.0)).length() < 10.0 }

test "each tool begins a new try in the past, and so does Try again" {
  set_time_limit(10m)

  (page, way) = (open("/?second=12"), each("Warm", "Snow", "Ladder", "Try again"))
  press(page, "Logbook")
  press(page, "Back 10 seconds")
  expect page.tab.is_visible("Now")
  if way == "Try again" { press(page, way) } else { page.touch(way, vec2(146.5, 73.5)) }
  expect not page.tab.is_visible("Now") and ends(page) == ["0 s", "12 s"]
  expect page.tab.count(css(".current [aria-label='{way} used at second 2']"))
    == page.tab.count(css(".current .mark:not(.fall)"))
    == (if way == "Try again" { 0 } else { 1 })
  click_on(page, 8)
  expect shown_second(page) == 2
}

test "playing on from the past carries on live" {
  set_time_limit(10m)

  page = open("/?second=12")
  press(page, "Logbook")
  press(page, "Back 10 seconds")
  page.tab.click("Fast")
  wait(2s)
  expect notice(page) == [in_the_past] and shown_second(page) >= 9
  wait(1200ms)
  expect notice(page) == [] and ends(page) == ["0 s", "14 s"]
}

test "a tool that's still held down as the viewer goes back begins no new try" {
  set_time_limit(10m)

  page = open("/?second=12")
  press(page, "Logbook")
  page.tab.point_at(css("canvas"), 480.0, 300.0)
  page.tab.pointer_down()
  wait(100ms)
  page.tab.press_in("Second", "home")
  wait(500ms)
  page.tab.pointer_up()
  wait(40ms)
  expect notice(page) == [in_the_past]
}

// Plays at Fast, and pauses within the given second.
pub fn play_until(page: Viewer, second: Int) {
  page.tab.set_frame_rate(5)
  page.tab.click("Fast")
  while shown_second(page) < second { wait(200ms) }
  page.tab.click("Pause")
  page.tab.set_frame_rate(60)
  wait(250ms)
}

test "a ladder in the past is compared with the try that had none, and can be undone" {
  set_time_limit(40m)

  page = open("/?second=220")
  press(page, "Logbook")
  (bars, falls) =
    (page.tab.bounding_boxes(css(".current .bar")), page.tab.bounding_boxes(css(".current .fall")))
  click_on(page, 120)
  page.touch("Ladder", good_site)
  expect ends(page) == ["40 s", "220 s"] and not page.tab.is_visible("Now")
  expect page.tab.bounding_boxes(css(".abandoned .bar")) == bars
    and page.tab.count(css(".current .bar")) == 8
  expect page.tab.bounding_boxes(css(".abandoned .fall")) == falls
  play_until(page, 170)
  expect comparison(page)
    == ["At second 170: 16 more packs delivered and 10 fewer falls, compared with the last try."]
  play_until(page, 222)
  with_ladder =
    "At second 220: 12 fewer packs delivered and 20 fewer falls, compared with the last try."
  expect comparison(page) == [with_ladder]

  click_on(page, 110)
  play_until(page, 220)
  expect comparison(page) == [with_ladder]
  click_on(page, 220)
  expect counts(page) == ["1,668", "1,488", "1,884", "3", "80"]

  click_on(page, 120)
  press(page, "Try again")
  play_until(page, 220)
  click_on(page, 220)
  expect counts(page) == ["1,668", "1,476", "1,896", "5", "98"]
  expect comparison(page)
    == ["At second 220: 12 more packs delivered and 20 more falls, compared with the last try."]
  expect page.tab.count(css(".abandoned .mark.with-ladder")) == 1
  expect page.tab.count(css(".current .mark.with-ladder")) == 0
}

test "a red mark goes to three seconds before its fall, and follows the party" {
  set_time_limit(10m)

  page = open("/?second=280")
  press(page, "Logbook")
  press(page, "Fall at second 166")
  expect shown_second(page) == 163 and counts(page)[2] == "1,492"
  expect page.tab.attribute("Pause", "aria-pressed") == "true"
  page.tab.click("Play")
  wait(2900ms)
  expect page.tab.has_text(css(".hint"), " party, ")
    and not page.tab.has_text(css(".hint"), "hauling")
  wait(1200ms)
  expect page.tab.has_text(css(".hint"), "is hauling its leader out.")
  play_until(page, 177)
  expect page.tab.has_text(css(".hint"), " party, ")
    and not page.tab.has_text(css(".hint"), "hauling")
}

pub fn tab_to(page: Viewer, target: Str) {
  for _ in 0..30 {
    if page.tab.is_focused(target) { return }
    page.tab.press("tab")
  }

  panic("Tab never reaches {target}")
}

pub fn press_keys(page: Viewer, keys: [Str]) {
  for key in keys { page.tab.press(key) }
  wait(40ms)
}

test "with only a keyboard, a viewer can reach any second or red mark, Try again and Now" {
  set_time_limit(10m)

  page = open("/?second=80")
  press_keys(page, ["o"])
  press_keys(page, ["pagedown", "left", "left", "left", "right"])
  expect shown_second(page) == 68
  press_keys(page, ["home", "left", "pageup"])
  expect shown_second(page) == 10

  falls = plot.Plot.of(opened_at(80).current, 0).falls
  expect falls.size > 3
  press_keys(page, ["tab", "home"])
  for fall in falls {
    press_keys(page, ["enter", "right"])
    expect shown_second(page) == max(fall.second - 3, 0)
  }

  tab_to(page, "Now")
  press_keys(page, ["enter"])
  expect shown_second(page) == 80 and notice(page) == []
  press_keys(page, ["o", "o", "left"])
  tab_to(page, "Try again")
  press_keys(page, ["enter"])
  expect shown_second(page) == 79 and notice(page) == [] and comparison(page).size == 1
}

test "going back to before the helicopter's drop takes its packs away again" {
  set_time_limit(10m)

  (page, depot) = (open("/?second=172"), css(".camp", showing: "South Depot"))
  expect counts(page) == ["1,588", "1,396", "1,576", "3", "65"]
  expect page.tab.texts(depot) == ["South Depot 964"]
  press_keys(page, ["o", "left"])
  expect counts(page) == ["1,116", "1,400", "1,564", "3", "65"]
  expect page.tab.texts(depot) == ["South Depot 488"]
}

test "a finger can drag along the strip, and tap a red mark" {
  set_time_limit(10m)

  var page = open("/?second=40")
  page.resize(390, 844)
  page.tab.tap("Logbook")
  wait(40ms)
  page.tab.finger_down("Second", x_of(page, 30), 10.0)
  page.tab.finger_move("Second", x_of(page, 17), 30.0)
  page.tab.finger_up()
  wait(40ms)
  expect shown_second(page) == 17 and notice(page) == [in_the_past]
  fall = plot.Plot.of(opened_at(40).current, 0).falls.last() else panic("nobody fell")
  page.tab.tap("Fall at second {fall.second}")
  wait(40ms)
  expect shown_second(page) == fall.second - 3
}

test "in the past a pinch begins no new try, though a finger that's held or tapped does" {
  set_time_limit(10m)

  (page, glacier) = (open("/?second=12"), css("canvas"))
  press(page, "Logbook")
  press(page, "Back 10 seconds")
  page.tab.finger_down(glacier, 400.0, 300.0)
  wait(120ms)
  page.tab.finger_down(glacier, 500.0, 300.0, finger: 2)
  page.tab.finger_move(glacier, 700.0, 300.0, finger: 2)
  wait(400ms)
  page.tab.finger_up(finger: 2)
  wait(100ms)
  page.tab.finger_up()
  wait(40ms)
  expect notice(page) == [in_the_past] and page.tab.is_enabled("Show all")

  page.tab.finger_down(glacier, 400.0, 300.0)
  if each(true, false) { wait(400ms) } else { page.tab.finger_up() }
  wait(40ms)
  expect notice(page) == [] and comparison(page).size == 1
}

test "the open strip covers no counts or buttons, and leaves the middle of the window clear" {
  set_time_limit(10m)

  var page = open("/?second=200")
  press(page, "Logbook")
  click_on(page, 190)
  press(page, "Try again")
  press(page, "Back 10 seconds")
  for (width, height) in [(960, 540), (390, 844), (844, 390)] {
    page.resize(width, height)
    (w, h) = (F64(width), F64(height))
    middle = BoundingBox { x: w * 0.4, y: h * 0.4, width: w * 0.2, height: h * 0.2 }
    others = page.tab.bounding_boxes(css(".ledger section, .dock .panel, .zoom button")) + [middle]
    for box in page.tab.bounding_boxes(css(".logbook, .past")) {
      expect box.x >= 0.0 and box.y >= 0.0 and box.x + box.width <= w
      expect (width, others.filter(other => other.overlaps(box))) == (width, [])
    }

    expect not page.tab.overflows_horizontally(css(".logbook, .past, .axis"))
    expect page.tab.texts(css(".current .bar b")).size == 17
  }

  page.resize(320, 568)
  expect page.tab.bounding_box(css(".logbook")).width <= 320.0 - 16.0
}

test "the page's memory doesn't grow, however long it plays and however many tries there are" {
  set_time_limit(40m)

  page = open("/?second=280")
  press(page, "Logbook")
  var sizes = List<Int>()
  for second in [380, 480, 580, 680] {
    for _ in 0..3 {
      press(page, "Back 10 seconds")
      page.touch("Warm", vec2(96.0, 54.0))
    }

    play_until(page, second)
    sizes.push(page.tab.memory())
  }

  // One more copy of the world would be 6 MB.
  expect sizes.all(size => size < sizes[0] + 4_000_000)
}
