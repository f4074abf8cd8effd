// Which presses reach the glacier.
import test_tabs { BoundingBox, css, wait }
import ./viewer { Viewer, in_the_past, open }

with test_tabs

fn tool_marks(page: Viewer) -> Int { page.tab.count(css(".mark:not(.fall)")) }

test "a press on the title, the counts or the hint uses no tool, and so keeps the present" {
  set_time_limit(10m)

  page = open("/?second=280")
  page.press("Logbook")
  page.press_middle(page.tab.bounding_box(css("h1")), has_finger: false)
  expect tool_marks(page) == 0
  page.press("Back 10 seconds")
  expect page.counts() == ["1,280", "1,360", "2,400", "6", "113"]
  for tool in ["Warm", "Snow", "Ladder"] {
    page.press(tool)
    for target in [css("[aria-label=Packs]"), css("dd", text: "113"), css(".hint")] {
      page.press_middle(page.tab.bounding_box(target), has_finger: false)
      page.press_middle(page.tab.bounding_box(target), has_finger: true, time: 1s)
      expect page.notice() == [in_the_past] and tool_marks(page) == 0
    }
  }

  page.press("Now")
  expect page.counts() == ["1,188", "1,340", "2,512", "1", "119"]
}

// Spots of the size of a fingertip, at both ends and the middle of every panel and of each button
// that's disabled. Those on a control are left out, since it has a job of its own.
fn idle_spots(page: Viewer) -> List<BoundingBox> {
  controls = page.tab.bounding_boxes(css("button:enabled, [role=slider]"))
  page.tab.bounding_boxes(css(".panel, button:disabled"))
    .flat_map(box => [0.0, 0.5, 1.0].map(across => BoundingBox {
      x: box.x + (box.width - 12.0) * across,
      y: box.y + (box.height - 12.0) * across,
      width: 12.0,
      height: 12.0,
    }))
    .filter(spot => not controls.any(control => control.overlaps(spot)))
}

// Taps a spot, and then drags from it onto the glacier.
fn tap_and_drag(page: Viewer, spot: BoundingBox, has_finger: Bool) {
  page.press_middle(spot, has_finger)
  (x, y) = (spot.x + spot.width / 2.0, spot.y + spot.height / 2.0)
  (to_x, to_y) = (F64(page.lens.window.x) * 0.5, F64(page.lens.window.y) * 0.55)
  if has_finger {
    page.tab.finger_down(css("main"), x, y)
    page.tab.finger_move(css("main"), to_x, to_y)
    wait(300ms)
    page.tab.finger_up()
  } else {
    page.tab.pointer_down()
    page.tab.point_at(css("main"), to_x, to_y)
    wait(40ms)
    page.tab.pointer_up()
  }

  wait(40ms)
}

test "no press that begins on a panel uses a tool, or starts or stops following a party" {
  set_time_limit(20m)

  (width, height, has_finger) = each((960, 540, false), (390, 844, true))
  var page = open("/?second=40", has_touch_screen: has_finger)
  page.resize(width, height)
  page.tab.set_frame_rate(25)
  for button in ["Logbook", "Hidden bridges"] { page.press(button) }
  for is_following in [false, true] {
    if is_following { page.tab.click(css(".fall-buttons button:last-child")) }
    for tool in ["Look", "Warm"] {
      page.press(tool)
      before = (page.tab.texts(css(".hint")), page.notice())
      expect page.tab.has_text(css(".hint"), " party, ") == is_following
      for spot in idle_spots(page) {
        tap_and_drag(page, spot, has_finger)
        expect (spot, tool_marks(page)) == (spot, 0)
        expect (spot, (page.tab.texts(css(".hint")), page.notice())) == (spot, before)
      }
    }
  }
}

test "a camp's label counts as glacier" {
  set_time_limit(10m)

  page = open("/?second=12")
  page.press("Logbook")
  page.press_middle(page.tab.bounding_box(css(".camp", showing: "Dome Camp")), each(false, true))
  expect tool_marks(page) == 1
}

test "a tool that's held down goes on over a panel" {
  set_time_limit(10m)

  (page, glacier) = (open("/?second=12"), css("canvas"))
  page.press("Logbook")
  hint = page.tab.bounding_box(css(".hint"))
  page.tab.point_at(glacier, 480.0, 300.0)
  page.tab.pointer_down()
  wait(40ms)
  page.tab.point_at(glacier, hint.x + 20.0, hint.y + 10.0)
  page.tab.press("p")
  wait(2500ms)
  page.tab.pointer_up()
  wait(40ms)
  expect tool_marks(page) == 3
}

test "the keys still work after a click on the counts" {
  set_time_limit(10m)

  page = open("/?second=0")
  page.press_middle(page.tab.bounding_box(css("[aria-label=Packs]")), has_finger: false)
  page.tab.press("d")
  expect page.tab.attribute("Ladder", "aria-pressed") == "true"
}

test "the wheel zooms over the title, the counts and the hints, about the place that's under it" {
  set_time_limit(10m)

  page = open("/?second=0")
  page.press("Hidden bridges")
  for panel in ["h1", "[aria-label=Packs]", ".falls", ".hint.key", ".hint:not(.key)"] {
    (box, before) = (page.tab.bounding_box(css(panel)), page.tab.bounding_boxes(css(".camp")))
    page.tab.scroll_by(css(panel), 0.0, -100.0)
    wait(40ms)
    after = page.tab.bounding_boxes(css(".camp"))
    scale = (after[1].y - after[0].y) / (before[1].y - before[0].y)
    still = box.y + box.height / 2.0
    expect scale > 1.1 and (still + (before[0].y - still) * scale - after[0].y).abs() < 1.0
    page.press("Show all")
  }
}
