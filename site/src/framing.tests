// What Show all does. layout.tests checks that nothing then covers the camps.
import shading { vec2 }
import test_tabs { css }
import ./picture/camps
import ./rules/valley { Camp }
import ./viewer { open }

with test_tabs

test "on a phone, Show all brings every camp into the picture" {
  set_time_limit(10m)

  var page = open("/?second=0")
  page.resize(390, 780)
  expect page.tab.is_enabled("Show all") and page.tab.is_enabled("Zoom out")
  page.show_all()
  expect page.tab.is_disabled("Show all") and page.tab.is_disabled("Zoom out")
  page.draw()
  for camp in Camp.all {
    middle = page.lens.point_over(camp.place())
    expect 0.0 < middle.x < 390.0 and 0.0 < middle.y < 780.0
    expect page.color_at(camps.tent(camp, 0).at).b < 180
  }

  // Beyond the mountains there's only cloud.
  for place in [vec2(96.0, -90.0), vec2(96.0, 200.0)] {
    expect page.colors_round(place, 60.0).all(color => color.is_snow())
  }
}

test "Show all can be pressed whenever the view has been moved, even with no zoom" {
  set_time_limit(10m)

  page = open("/?second=0")
  for button in ["Show all", "Zoom out"] {
    expect page.tab.is_disabled(button)
    for _ in 0..5 { page.tab.press_in(css("canvas"), "up") }
    expect page.tab.bounding_boxes(css(".camp")).any(label => label.y > 540.0)
    page.tab.click(button)
    expect page.tab.bounding_boxes(css(".camp")).all(label => label.y < 500.0)
  }
}
