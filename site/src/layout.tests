// Whether the panels, the buttons and a followed party are clear of each other.
import test_tabs { BoundingBox, css }
import ./looking { Viewer, open }

with test_tabs

fn overlapping(boxes: [BoundingBox]) -> List<BoundingBox> {
  boxes.filter(box => boxes.count(other => other.overlaps(box)) > 1)
}

fn tap(page: Viewer, button: Str) {
  page.press_middle(page.tab.bounding_box(button), has_finger: true)
}

test "on a touch screen, a tap on Help or Logbook doesn't land on a zoom button" {
  set_time_limit(10m)

  var page = open("/?second=0", has_touch_screen: true)
  for (width, height) in [(780, 360), (810, 1080), (844, 390), (932, 430), (960, 540)] {
    page.resize(width, height)
    expect (width, overlapping(page.tab.bounding_boxes(css("button")))) == (width, [])
    camps = page.tab.bounding_boxes(css(".camp"))
    tap(page, "Help")
    page.tab.click("Close")
    tap(page, "Logbook")
    expect page.tab.count(css(".logbook")) == 1 and page.tab.bounding_boxes(css(".camp")) == camps
    tap(page, "Logbook")
  }
}
