// Whether the panels, the buttons and a followed party are clear of each other.
import random
import test_tabs { BoundingBox, css, wait }
import ./looking { Viewer, open }
import ./revisiting { press }

with test_tabs

fn overlapping(boxes: [BoundingBox]) -> List<BoundingBox> {
  boxes.filter(box => boxes.count(other => other.overlaps(box)) > 1)
}

fn tap(page: Viewer, button: Str) {
  page.press_middle(page.tab.bounding_box(button), has_finger: true)
}

test "on a touch screen, a tap on Help or Logbook doesn't land on a zoom button" {
  set_time_limit(10m)

  var page = open("/?second=0", has_touch_screen: true)
  for (width, height) in [(780, 360), (810, 1080), (844, 390), (932, 430), (960, 540)] {
    page.resize(width, height)
    expect (width, overlapping(page.tab.bounding_boxes(css("button")))) == (width, [])
    camps = page.tab.bounding_boxes(css(".camp"))
    tap(page, "Help")
    page.tab.click("Close")

    // Close may be just where Logbook is, and a press there too soon would count as a double one.
    wait(1s)
    tap(page, "Logbook")
    expect page.tab.count(css(".logbook")) == 1 and page.tab.bounding_boxes(css(".camp")) == camps
    tap(page, "Logbook")
  }
}

// ## Every window

// The smallest windows, common ones, and others drawn at random, most of them small.
fn windows() -> List<(Int, Int)> {
  var sizes: List<(Int, Int)> = [(568, 320), (640, 360), (667, 375), (844, 390), (2560, 320)]
  sizes += [(320, 568), (360, 640), (390, 844), (768, 1024), (320, 1200), (1920, 1080)]
  var rng = random.new(1)
  for _ in 0..30 {
    sizes.push((rng.between(568, 1100), 320))
    sizes.push((rng.between(568, 1100), rng.between(320, 600)))
    sizes.push((rng.between(320, 800), 568))
  }

  sizes
}

fn holds(outer: BoundingBox, inner: BoundingBox) -> Bool {
  outer.x <= inner.x <= outer.x + outer.width - inner.width
    and outer.y <= inner.y <= outer.y + outer.height - inner.height
}

// Whatever is covered, or sticks out of its panel or the window. The red marks are left out, since
// they're part of the chart, which cuts off those at its ends.
fn out_of_place(page: Viewer) -> List<BoundingBox> {
  window = page.tab.bounding_box(css("main"))
  panels = page.tab.bounding_boxes(css(".panel, .zoom button"))
  parts = page.tab.bounding_boxes(css("button:not(.chart *), .chart, .panel :is(dt, dd, p)"))
  overlapping(panels)
    + overlapping(parts)
    + panels.filter(panel => not holds(window, panel))
    + parts.filter(part => not panels.any(panel => holds(panel, part)))
}

test "in any window, with a mouse or a touch screen, no panel or button covers another" {
  set_time_limit(20m)

  var page = open("/?second=280", has_touch_screen: each(false, true))
  press(page, "Hidden bridges")
  for size in windows() {
    page.resize(size.0, size.1)
    expect (size, out_of_place(page)) == (size, [])
  }
}
