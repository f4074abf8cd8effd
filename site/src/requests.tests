import random
import shading { vec2 }
import test_tabs { wait }
import ./viewer { Color, open }

with test_tabs

// A ladder that's laid from here has a rung at `rung`.
const spot = vec2(102.5, 52.5)
const rung = vec2(106.0, 52.5)

test "a tap that has to wait for a frame still uses the tool that it was made with" {
  set_time_limit(10m)

  var page = open("/?second=0")
  page.zoom_in(spot)
  page.tab.lose_gpu(missing_for: 1s)
  page.touch("Ladder", spot)
  page.tab.click("Warm")
  wait(5s)
  page.draw()
  expect page.color_at(spot + vec2(0.0, 3.0)).is_snow()
  expect page.color_at(rung).r > page.color_at(rung).b + 60
}

// The picture after a dozen taps close together, with tools drawn at random.
fn after_taps(must_wait: Bool) -> List<Color> {
  var page = open("/?second=0"), rng = random.new(1)
  page.zoom_in(spot)
  if must_wait { page.tab.lose_gpu(missing_for: 1s) }
  for _ in 0..12 {
    offset = vec2(F32(rng.between(-4, 4)), F32(rng.between(-3, 3)))
    page.touch(["Warm", "Snow", "Ladder", "Ladder"][rng.below(4)], spot + offset, time: 0ms)
  }

  wait(5s)
  page.draw()
  page.colors_round(spot + vec2(2.0, 0.0), 10.0)
}

test "taps do just the same whether or not they have to wait for a frame" {
  set_time_limit(10m)

  expect after_taps(must_wait: true) == after_taps(must_wait: false)
}
