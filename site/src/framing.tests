// Whether the camps can be seen, in windows of different shapes.
import shading { Vec2, vec2 }
import test_tabs { BoundingBox, css }
import ./looking { Viewer, open }
import ./picture/camps { Prop }
import ./rules/valley { Camp }

with test_tabs

fn box_round(prop: Prop, page: Viewer) -> BoundingBox {
  reach = prop.size * 1.2
  corner = page.lens.point_over(prop.at - reach)
  side = F64(reach * 2.0 * page.lens.pixels_per_cell())
  BoundingBox { x: F64(corner.x), y: F64(corner.y), width: side, height: side }
}

// Every label, every tent, and as many crates as there can be.
fn parts_of_camps(page: Viewer) -> List<BoundingBox> {
  var boxes = page.tab.bounding_boxes(css(".camp"))
  expect boxes.size == 5
  for camp in Camp.all {
    for k in 0..camps.tents_per_camp { boxes.push(box_round(camps.tent(camp, k), page)) }
    for k in 0..camps.most_crates { boxes.push(box_round(camps.crate(camp, k), page)) }
  }

  boxes
}

fn under_zoom_buttons(page: Viewer, boxes: [BoundingBox]) -> List<BoundingBox> {
  buttons = page.tab.bounding_boxes(css(".zoom button"))
  expect buttons.size == 3
  boxes.filter(box => buttons.any(button => button.overlaps(box)))
}

test "the zoom buttons cover no camp on the first screen" {
  set_time_limit(10m)

  var page = open("/?second=0")
  for (width, height) in [(960, 540), (1440, 810)] {
    page.resize(width, height)
    expect under_zoom_buttons(page, parts_of_camps(page)) == []
  }
}

test "on a phone, Show all brings every camp into the picture" {
  set_time_limit(10m)

  var page = open("/?second=0")
  page.resize(390, 780)
  expect page.tab.is_enabled("Show all") and page.tab.is_enabled("Zoom out")
  page.show_all()
  expect page.tab.is_disabled("Show all") and page.tab.is_disabled("Zoom out")
  page.draw()
  for camp in Camp.all {
    middle = page.lens.point_over(camp.place())
    expect 0.0 < middle.x < 390.0 and 0.0 < middle.y < 780.0
    expect page.color_at(camps.tent(camp, 0).at).b < 180
  }
}
