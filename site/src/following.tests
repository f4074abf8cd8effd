// Which party a tap follows, and what the page says of it.
import shading { Vec2, vec2 }
import test_tabs { css, wait }
import ./tools { Tool }
import ./viewer { Viewer, open }

with test_tabs

fn hint_after_tap(edit page: Viewer, place: Vec2) -> Text {
  page.zoom_in(place)
  page.touch("Look", place)
  page.hint()
}

test "a tap on a party's last climber follows that party, as a tap on its leader does" {
  set_time_limit(10m)

  var page = open("/")
  wary = "A wary party, taking 4 packs to Dome Camp, is probing a track that it doesn't trust."
  for place in [vec2(30.46, 77.53), vec2(28.60, 77.51)] {
    expect hint_after_tap(edit page, place) == wary
  }

  bold = "A bold party, bound for South Depot, is trusting the footprints ahead."
  for place in [vec2(30.46, 76.26), vec2(28.54, 76.19)] {
    expect hint_after_tap(edit page, place) == bold
  }

  page.press_middle(page.tab.bounding_box(css(".hint")), has_finger: false)
  expect page.hint() == bold
  expect hint_after_tap(edit page, vec2(96.0, 100.0)) == Tool.look.hint
}

test "Watch a rescue waits for the next fall and follows it, until Show all is pressed" {
  set_time_limit(10m)

  page = open("/?second=30")
  waiting = "Waiting for the next fall. A warm slope will bring one sooner."
  page.press_keys(["r"])
  expect page.hint() == waiting
  page.tab.click("Play")
  wait(1050ms)
  expect page.hint() == waiting
  wait(3s)
  expect page.hint() == "A scouting party, taking 4 packs to Ridge Camp, is hauling its leader out."
  page.press("Show all")
  expect page.hint() == Tool.warm.hint
}

// ## Captions

test "a caption tells of a party that's resting, waiting or probing" {
  set_time_limit(10m)

  var page = open("/")
  expect hint_after_tap(edit page, vec2(177.57, 82.69))
    == "A steady party, bound for South Depot, is resting in camp."
  expect hint_after_tap(edit page, vec2(114.5, 49.96))
    == "A bold party, taking 4 packs to Dome Camp, is waiting for a way ahead."
  expect hint_after_tap(edit page, vec2(86.96, 12.52))
    == "A scouting party, taking 4 packs to Col Camp, is probing its way, a step at a time."
}

test "a probe of untracked snow is told so, though another party has since stepped there" {
  set_time_limit(10m)

  var page = open("/")
  page.press_keys(["h"])
  page.play_and_pick(105)
  page.press("Logbook")
  expect hint_after_tap(edit page, vec2(86.35, 48.64))
    == "A wary party, taking 4 packs to Dome Camp, is probing its way, a step at a time."
  page = open("/?second=106")
  expect hint_after_tap(edit page, vec2(89.58, 77.34))
    == "A bold party, bound for North Depot, is probing its way, a step at a time."
}

test "a step whose ladder is lifted isn't told as a probe" {
  set_time_limit(10m)

  var page = open("/")
  page.touch("Ladder", vec2(33.5, 47.5))
  page.play_and_pick(104)
  page.press("Logbook")
  party = "A wary party, taking 4 packs to Dome Camp"
  expect hint_after_tap(edit page, vec2(32.04, 47.57)) == "{party}, is crossing a ladder."

  // The camera brings the party, and so its ladder, to the middle.
  wait(1s)
  page.press("Ladder")
  page.press_middle(page.tab.bounding_box(css("canvas")), has_finger: false)
  expect page.hint() == "{party}, is finishing a step without its ladder."
  page.play_and_pick(105)
  page.press("Logbook")
  expect page.hint() == "{party}, is probing its way, a step at a time."
}
