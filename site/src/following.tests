// Which party a tap follows, and what the page says of it.
import shading { Vec2, vec2 }
import test_tabs { css }
import ./controls { Tool }
import ./looking { Viewer, open }

with test_tabs

fn hint(page: Viewer) -> Text { page.tab.texts(css(".hint")).join(" ") }

fn hint_after_tap(edit page: Viewer, place: Vec2) -> Text {
  page.zoom_in(place)
  page.touch("Look", place)
  hint(page)
}

test "a tap on a party's last climber follows that party, as a tap on its leader does" {
  set_time_limit(10m)

  var page = open("/")
  wary = "A wary party, taking 4 packs to Dome Camp, is probing a track that it doesn't trust."
  for place in [vec2(30.46, 77.53), vec2(28.60, 77.51)] {
    expect hint_after_tap(edit page, place) == wary
  }

  bold = "A bold party, bound for South Depot, is trusting the footprints ahead."
  for place in [vec2(30.46, 76.26), vec2(28.54, 76.19)] {
    expect hint_after_tap(edit page, place) == bold
  }

  page.press_middle(page.tab.bounding_box(css(".hint")), has_finger: false)
  expect hint(page) == bold
  expect hint_after_tap(edit page, vec2(96.0, 100.0)) == Tool.look.hint
}
