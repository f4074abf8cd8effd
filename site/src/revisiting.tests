// Going back, as a viewer does it on the page.
import shading { Vec2, vec2 }
import test_tabs { css, wait }
import ./plot
import ./twins { good_site, opened_at, twin }
import ./viewer { Color, Viewer, in_the_past, open }

with test_tabs

// Colors from all over the glacier that's in view.
fn picture(page: Viewer) -> List<Color> {
  page.draw()
  List
    .filled_by(6, k => vec2(F32(k % 3) * 50.0 + 46.0, F32(k / 3) * 40.0 + 34.0))
    .flat_map(place => page.colors_round(place, 44.0))
}

test "going back shows what a page opened at that second does, and Now returns" {
  set_time_limit(40m)

  opened_then = picture(open("/?second=160"))
  page = open("/?second=280")
  left = picture(page)
  expect page.tab.count(css(".logbook")) == 0
  page.press("Logbook")
  expect page.ends() == ["100 s", "280 s"] and page.notice() == []
  expect page.tab.texts(css(".current .bar"))[..2] == ["72", "96"] and page.comparison() == []
  page.pick(160)
  expect page.counts() == ["1,264", "1,360", "1,456", "15", "49"] and page.notice() == [in_the_past]
  expect picture(page) == opened_then

  page.pick(105)
  page.press("Back 10 seconds")
  expect page.shown_second() == 100
  page.press("Play")
  page.press("Now")
  expect page.counts() == ["1,188", "1,340", "2,512", "1", "119"] and page.notice() == []
  expect page.tab.attribute("Pause", "aria-pressed") == "true" and picture(page) == left
}

test "the strip has nothing before second 0" {
  set_time_limit(10m)

  second = each(0, 40)
  page = open("/?second={second}")
  page.tab.press("o")
  expect page.ends() == ["0 s", "{second} s"]
  for _ in 0..5 { page.tab.click("Back 10 seconds") }
  wait(40ms)
  expect page.shown_second() == 0 and page.tab.is_visible("Now") == (second > 0)
  page.tab.press("o")
  expect page.tab.count(css(".logbook")) == 0
}

test "looking about begins no new try, and nor does a ladder tap that does nothing" {
  set_time_limit(10m)

  var page = open("/?second=280")
  page.press("Logbook")
  page.pick(160)
  page.zoom_in(vec2(11.5, 36.5))
  page.touch("Ladder", vec2(11.5, 36.5))
  page.show_all()
  page.touch(
    "Look",
    twin(160).ropes.map(line => line.place(1, 0.0)).first_where(is_mid)
      else panic("nobody is there"),
  )
  page.press("Hidden bridges")
  page.press("Logbook")
  expect page.notice() == [in_the_past] and page.tab.has_text(css(".hint"), " party, ")

  page.press("Now")
  expect page.counts() == ["1,188", "1,340", "2,512", "1", "119"]
  expect page.tab.has_text(css(".hint"), " party, ")
  for kept in ["Look", "Hidden bridges"] {
    expect page.tab.attribute(kept, "aria-pressed") == "true"
  }
}

fn is_mid(place: Vec2) -> Bool { (place - vec2(96.0, 54.0)).length() < 10.0 }

test "each tool begins a new try in the past, and so does Try again" {
  set_time_limit(10m)

  (page, way) = (open("/?second=12"), each("Warm", "Snow", "Ladder", "Try again"))
  page.press("Logbook")
  page.press("Back 10 seconds")
  expect page.tab.is_visible("Now")
  if way == "Try again" { page.press(way) } else { page.touch(way, vec2(146.5, 73.5)) }
  expect not page.tab.is_visible("Now") and page.ends() == ["0 s", "12 s"]
  expect page.tab.count(css(".current [aria-label='{way} used at second 2']"))
    == page.tab.count(css(".current .mark:not(.fall)"))
    == (if way == "Try again" { 0 } else { 1 })
  page.pick(8)
  expect page.shown_second() == 2
}

test "playing on from the past carries on live" {
  set_time_limit(10m)

  page = open("/?second=12")
  page.press("Logbook")
  page.press("Back 10 seconds")
  page.tab.click("Fast")
  wait(2s)
  expect page.notice() == [in_the_past] and page.shown_second() >= 9
  wait(1200ms)
  expect page.notice() == [] and page.ends() == ["0 s", "14 s"]
}

test "a tool that's still held down as the viewer goes back begins no new try" {
  set_time_limit(10m)

  page = open("/?second=12")
  page.press("Logbook")
  page.tab.point_at(css("canvas"), 480.0, 300.0)
  page.tab.pointer_down()
  wait(100ms)
  page.tab.press_in("Second", "home")
  wait(500ms)
  page.tab.pointer_up()
  wait(40ms)
  expect page.notice() == [in_the_past]
}

test "a ladder in the past is compared with the try that had none, and can be undone" {
  set_time_limit(40m)

  page = open("/?second=220")
  page.press("Logbook")
  (bars, falls) =
    (page.tab.bounding_boxes(css(".current .bar")), page.tab.bounding_boxes(css(".current .fall")))
  page.pick(120)
  page.touch("Ladder", good_site)
  expect page.ends() == ["40 s", "220 s"] and not page.tab.is_visible("Now")
  expect page.tab.bounding_boxes(css(".abandoned .bar")) == bars
    and page.tab.count(css(".current .bar")) == 8
  expect page.tab.bounding_boxes(css(".abandoned .fall")) == falls
  page.play_until(170)
  expect page.comparison()
    == ["At second 170: 16 more packs delivered and 10 fewer falls, compared with the last try."]
  page.play_until(222)
  with_ladder =
    "At second 220: 12 fewer packs delivered and 20 fewer falls, compared with the last try."
  expect page.comparison() == [with_ladder]

  page.pick(110)
  page.play_until(220)
  expect page.comparison() == [with_ladder]
  page.pick(220)
  expect page.counts() == ["1,668", "1,488", "1,884", "3", "80"]

  page.pick(120)
  page.press("Try again")
  page.play_until(220)
  page.pick(220)
  expect page.counts() == ["1,668", "1,476", "1,896", "5", "98"]
  expect page.comparison()
    == ["At second 220: 12 more packs delivered and 20 more falls, compared with the last try."]
  expect page.tab.count(css(".abandoned .mark.with-ladder")) == 1
  expect page.tab.count(css(".current .mark.with-ladder")) == 0
}

test "the example in README.md goes as it says" {
  set_time_limit(10m)

  page = open("/?second=160")
  for button in ["Pause", "Logbook"] { page.press(button) }
  page.pick(101)
  page.press_keys(["left"])
  expect page.tab.is_visible("Second 100") and page.notice() == [in_the_past]
  page.press_keys(["d"])
  while not page.tab.is_focused(css("canvas")) { page.tab.press("shift+tab") }
  page.press_keys(["enter"])
  page.play_and_pick(160)
  expect page.comparison()
    == ["At second 160: 8 fewer packs delivered and 13 fewer falls, compared with the last try."]
}

test "a red mark goes to three seconds before its fall, and follows the party" {
  set_time_limit(10m)

  page = open("/?second=280")
  page.press("Logbook")
  page.press("Fall at second 166")
  expect page.shown_second() == 163 and page.counts()[2] == "1,492"
  expect page.tab.attribute("Pause", "aria-pressed") == "true"
  page.tab.click("Play")
  wait(2900ms)
  expect page.tab.has_text(css(".hint"), " party, ")
    and not page.tab.has_text(css(".hint"), "hauling")
  wait(1200ms)
  expect page.tab.has_text(css(".hint"), "is hauling its leader out.")
  page.play_until(177)
  expect page.tab.has_text(css(".hint"), " party, ")
    and not page.tab.has_text(css(".hint"), "hauling")
}

test "with only a keyboard, a viewer can reach any second or red mark, Try again and Now" {
  set_time_limit(10m)

  page = open("/?second=80")
  page.press_keys(["o"])
  page.press_keys(["pagedown", "left", "left", "left", "right"])
  expect page.shown_second() == 68
  page.press_keys(["home", "left", "pageup"])
  expect page.shown_second() == 10

  falls = plot.Plot.of(opened_at(80).current, 0).falls
  expect falls.size > 3
  page.press_keys(["tab", "home"])
  for fall in falls {
    page.press_keys(["enter", "right"])
    expect page.shown_second() == max(fall.second - 3, 0)
  }

  page.tab_to("Now")
  page.press_keys(["enter"])
  expect page.shown_second() == 80 and page.notice() == []
  page.press_keys(["o", "o", "left"])
  page.tab_to("Try again")
  page.press_keys(["enter"])
  expect page.shown_second() == 79 and page.notice() == [] and page.comparison().size == 1
}

test "going back to before the helicopter's drop takes its packs away again" {
  set_time_limit(10m)

  (page, depot) = (open("/?second=172"), css(".camp", showing: "South Depot"))
  expect page.counts() == ["1,588", "1,396", "1,576", "3", "65"]
  expect page.tab.texts(depot) == ["South Depot 964"]
  page.press_keys(["o", "left"])
  expect page.counts() == ["1,116", "1,400", "1,564", "3", "65"]
  expect page.tab.texts(depot) == ["South Depot 488"]
}

test "a finger can drag along the strip, and tap a red mark" {
  set_time_limit(10m)

  var page = open("/?second=40")
  page.resize(390, 844)
  page.tab.tap("Logbook")
  wait(40ms)
  page.tab.finger_down("Second", page.x_of(30), 10.0)
  page.tab.finger_move("Second", page.x_of(17), 30.0)
  page.tab.finger_up()
  wait(40ms)
  expect page.shown_second() == 17 and page.notice() == [in_the_past]
  fall = plot.Plot.of(opened_at(40).current, 0).falls.last() else panic("nobody fell")
  page.tab.tap("Fall at second {fall.second}")
  wait(40ms)
  expect page.shown_second() == fall.second - 3
}

test "in the past a pinch begins no new try, though a finger that's held or tapped does" {
  set_time_limit(10m)

  (page, glacier) = (open("/?second=12"), css("canvas"))
  page.press("Logbook")
  page.press("Back 10 seconds")
  page.tab.finger_down(glacier, 400.0, 300.0)
  wait(120ms)
  page.tab.finger_down(glacier, 500.0, 300.0, finger: 2)
  page.tab.finger_move(glacier, 700.0, 300.0, finger: 2)
  wait(400ms)
  page.tab.finger_up(finger: 2)
  wait(100ms)
  page.tab.finger_up()
  wait(40ms)
  expect page.notice() == [in_the_past] and page.tab.is_enabled("Show all")

  page.tab.finger_down(glacier, 400.0, 300.0)
  if each(true, false) { wait(400ms) } else { page.tab.finger_up() }
  wait(40ms)
  expect page.notice() == [] and page.comparison().size == 1
}

test "the page's memory doesn't grow, however long it plays and however many tries there are" {
  set_time_limit(40m)

  page = open("/?second=280")
  page.press("Logbook")
  var sizes = List<Int>()
  for second in [380, 480, 580, 680] {
    for _ in 0..3 {
      page.press("Back 10 seconds")
      page.touch("Warm", vec2(96.0, 54.0))
    }

    page.play_until(second)
    sizes.push(page.tab.memory())
  }

  // One more copy of the world would be 6 MB.
  expect sizes.all(size => size < sizes[0] + 4_000_000)
}
