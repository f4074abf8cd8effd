import shading { vec2 }
import test_tabs { css, wait }
import ./viewer { Color, Viewer, open }

with test_tabs

// A ladder that's laid from the middle of the first view has a rung at `middle_rung`.
const middle = vec2(96.0, 54.0)
const middle_rung = vec2(97.0, 54.5)

// The page zoomed in on its middle, with the Ladder tool chosen.
fn open_with_ladder() -> Viewer {
  var page = open("/?second=0")
  page.zoom_in(middle)
  page.tab.press("d")
  page
}

fn tab_to_glacier(page: Viewer) {
  while not page.tab.is_focused(css("canvas")) { page.tab.press("shift+tab") }
}

fn hold_enter(page: Viewer) {
  page.tab.key_down("enter")
  for _ in 0..3 { page.tab.key_repeat("enter") }
  page.tab.key_up("enter")
  wait(40ms)
}

fn look_at_rung(page: Viewer) -> Color {
  page.draw()
  page.color_at(middle_rung)
}

test "the keyboard shows where a ladder would go, before it's laid" {
  set_time_limit(10m)

  page = open_with_ladder()
  bare = look_at_rung(page)
  tab_to_glacier(page)
  expect look_at_rung(page).b < bare.b - 20
  page.tab.press("tab")
  expect look_at_rung(page) == bare
}

test "holding Enter lays a ladder once" {
  set_time_limit(10m)

  page = open_with_ladder()
  tab_to_glacier(page)
  hold_enter(page)
  page.tab.press("l")
  seen = look_at_rung(page)
  expect seen.r > seen.b + 60
}

// What's seen at the middle, and where a ladder or a brush's ring would be.
fn look_round_middle(page: Viewer) -> List<Color> {
  page.draw()
  page.colors_across(middle_rung, vec2(1.0, 0.0))
    + page.colors_across(middle + vec2(12.0, 0.0), vec2(0.0, 1.0))
}

// What's seen as a tool is aimed at the middle, and then after it has been held down there.
fn aim_and_hold(key: Str, has_mouse: Bool) -> List<List<Color>> {
  page = open("/?second=0")
  page.tab.press(key)
  if has_mouse { page.tab.point_at(css("canvas"), 480.0, 270.0) } else { tab_to_glacier(page) }
  aimed = look_round_middle(page)
  if has_mouse { page.touch_here(1s) } else { hold_enter(page) }
  [aimed, look_round_middle(page)]
}

test "each tool shows and does the same from the keyboard as it does from a mouse" {
  set_time_limit(10m)

  key = each("w", "s", "d")
  with_mouse = aim_and_hold(key, has_mouse: true)
  expect with_mouse[0] != with_mouse[1]
  expect aim_and_hold(key, has_mouse: false) == with_mouse
}

test "one press of Enter warms the middle of the view, or brings snow there" {
  set_time_limit(10m)

  (label, a_minute_later) =
    each(("Warm", "1,252 1,388 1,440 18 50"), ("Snow", "1,252 1,380 1,448 5 54"))
  page = open("/")
  page.press(label)
  page.tab.press_in(css("canvas"), "enter")
  page.play_and_pick(160)
  expect page.counts().join(" ") == a_minute_later
}
