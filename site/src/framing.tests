// Whether the camps can be seen, in windows of different shapes.
import shading { vec2 }
import test_tabs { BoundingBox, css }
import ./picture/camps { Prop }
import ./rules/valley { Camp }
import ./viewer { Viewer, open }

with test_tabs

fn box_round(prop: Prop, page: Viewer) -> BoundingBox {
  reach = prop.size * 1.2
  corner = page.lens.point_over(prop.at - reach)
  side = F64(reach * 2.0 * page.lens.pixels_per_cell())
  BoundingBox { x: F64(corner.x), y: F64(corner.y), width: side, height: side }
}

// Every label, every tent, and as many crates as there can be.
fn parts_of_camps(page: Viewer) -> List<BoundingBox> {
  var boxes = page.tab.bounding_boxes(css(".camp"))
  expect boxes.size == 5
  for camp in Camp.all {
    for k in 0..camps.tents_per_camp { boxes.push(box_round(camps.tent(camp, k), page)) }
    for k in 0..camps.most_crates { boxes.push(box_round(camps.crate(camp, k), page)) }
  }

  boxes
}

fn under_zoom_buttons(page: Viewer, boxes: [BoundingBox]) -> List<BoundingBox> {
  buttons = page.tab.bounding_boxes(css(".zoom button"))
  expect buttons.size == 3
  boxes.filter(box => buttons.any(button => button.overlaps(box)))
}

test "the zoom buttons cover no camp on the first screen" {
  set_time_limit(10m)

  var page = open("/?second=0")
  for (width, height) in [(960, 540), (1440, 810)] {
    page.resize(width, height)
    expect under_zoom_buttons(page, parts_of_camps(page)) == []
  }
}

test "on a phone, Show all brings every camp into the picture" {
  set_time_limit(10m)

  var page = open("/?second=0")
  page.resize(390, 780)
  expect page.tab.is_enabled("Show all") and page.tab.is_enabled("Zoom out")
  page.show_all()
  expect page.tab.is_disabled("Show all") and page.tab.is_disabled("Zoom out")
  page.draw()
  for camp in Camp.all {
    middle = page.lens.point_over(camp.place())
    expect 0.0 < middle.x < 390.0 and 0.0 < middle.y < 780.0
    expect page.color_at(camps.tent(camp, 0).at).b < 180
  }

  // Beyond the mountains there's only cloud.
  for place in [vec2(96.0, -90.0), vec2(96.0, 200.0)] {
    expect page.colors_round(place, 60.0).all(color => color.is_snow())
  }
}

test "in a window of any shape, the zoom buttons are clear of the camps and the toolbar" {
  set_time_limit(10m)

  var page = open("/?second=0")
  for width in [320, 390, 479, 480, 600, 681, 769, 844, 899, 900, 1024, 1366, 1920, 2560] {
    for height in [280, 390, 480, 579, 580, 650, 780, 1080] {
      page.resize(width, height)
      page.show_all()
      dock = page.tab.bounding_boxes(css(".dock .panel"))
      covered = under_zoom_buttons(page, parts_of_camps(page) + dock)
      expect (width, height, covered.size) == (width, height, 0)
      for label in page.tab.bounding_boxes(css(".camp")) {
        expect 0.0 <= label.x <= F64(width) - label.width
        expect 0.0 <= label.y <= F64(height) - label.height
      }
    }
  }
}

test "Show all can be pressed whenever the view has been moved, even with no zoom" {
  set_time_limit(10m)

  page = open("/?second=0")
  for button in ["Show all", "Zoom out"] {
    expect page.tab.is_disabled(button)
    for _ in 0..5 { page.tab.press_in(css("canvas"), "up") }
    expect page.tab.bounding_boxes(css(".camp")).any(label => label.y > 540.0)
    page.tab.click(button)
    expect page.tab.bounding_boxes(css(".camp")).all(label => label.y < 500.0)
  }
}
