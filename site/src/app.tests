// These open the page on a GPU. The world is the same on every run, so a test works out where
// things should be from a twin of it, and then looks for them in the picture.
import shading { Vec2 }
import test_tabs { BrowserTab, css, open_blank_tab, wait }

with test_tabs

fn open_page() -> BrowserTab {
  tab = open_blank_tab()
  tab.add_gpu()
  tab.resize(960, 540)
  tab.visit("/")
  wait(50ms)
  tab
}

fn twin() -> World {
  var shown = World.new(1)
  shown.advance(F32(world.head_start))
  shown
}

data Color { r: Int, g: Int, b: Int }

// At first the window shows the whole grid, at five pixels to a cell.
fn color_at(tab: BrowserTab, place: Vec2) -> Color {
  seen = tab.color_at(css("canvas"), F64(place.x) * 5.0, F64(place.y) * 5.0)
  Color { r: seen.r, g: seen.g, b: seen.b }
}

fn Color.is_snow(self) -> Bool { @r > 150 and @b > 200 and @b >= @r }
fn Color.is_blue_ice(self) -> Bool { @r < 90 and @b > @r + 60 }

test "the first screen has snow, rock, and blue ice just where a crack is open" {
  set_time_limit(3m)

  (tab, glacier) = (open_page(), twin().trip.glacier)
  expect color_at(tab, vec2(4.0, 55.0)).is_snow()
  expect List
      .filled_by(20, k => color_at(tab, vec2(F32(k) * 9.0 + 5.0, 105.0)))
      .count(seen => seen.b < 140)
    > 6
  var open = 0, covered = 0
  for k in 2..glacier.spans.size - 2 by 7 {
    (span, near) = (glacier.spans[k], glacier.bridges[k - 2..k + 3])
    if span.half_width() < 0.8 { continue }
    if near.all(bridge => bridge.thickness < -1500) {
      expect color_at(tab, span.middle()).is_blue_ice()
      open += 1
    } else if near.all(bridge => bridge.thickness > 0) {
      covered += if color_at(tab, span.middle()).is_snow() { 1 } else { 0 }
    }
  }

  expect open > 5 and covered > 40
}

test "a browser with no GPU is told so" {
  tab = test_tabs.open_tab("/")
  wait(100ms)
  expect tab.is_visible("This page needs WebGPU.")
}
