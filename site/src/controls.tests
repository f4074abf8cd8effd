import test_tabs { wait }
import ./looking { open }

with test_tabs

// A ladder that's laid from here has a rung at `rung`.
const spot = vec2(102.5, 52.5)
const rung = vec2(106.0, 52.5)

test "a tap that has to wait for a frame still uses the tool that it was made with" {
  set_time_limit(10m)

  var page = open("/?second=0")
  page.zoom_in(spot)
  page.tab.lose_gpu(missing_for: 1s)
  page.touch("Ladder", spot)
  page.tab.click("Warm")
  wait(5s)
  page.draw()
  expect page.color_at(spot + vec2(0.0, 3.0)).is_snow()
  expect page.color_at(rung).r > page.color_at(rung).b + 60
}
