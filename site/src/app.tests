// These open the page on a GPU. The world is the same on every run, so a test works out where
// things should be from a twin of it, and then looks for them in the picture.
import shading { Vec2 }
import test_tabs { BrowserTab, css, open_blank_tab, wait }
import ./camera { Camera }
import ./picture/falls
import ./picture/flags { Pennant }
import ./rules/grid
import ./rules/surface { FlagKind }

with test_tabs

// For someone who prefers reduced motion the world begins paused, which keeps it like its twin.
fn open_page() -> BrowserTab {
  tab = open_blank_tab()
  tab.add_gpu()
  tab.resize(960, 540)
  tab.set_reduced_motion(true)
  tab.set_gpu_drawing(false)
  tab.visit("/")
  wait(50ms)
  draw(tab)
  tab
}

fn twin() -> World {
  var shown = World.new(1)
  shown.advance(F32(world.head_start))
  shown
}

data Color { r: Int, g: Int, b: Int }

fn first_view() -> Camera {
  var lens = Camera.new()
  lens.resize(vec2(960.0, 540.0))
  lens
}

fn color_at(tab: BrowserTab, place: Vec2, lens: Camera = first_view()) -> Color {
  point = lens.point_over(place)
  seen = tab.color_at(css("canvas"), F64(point.x), F64(point.y))
  Color { r: seen.r, g: seen.g, b: seen.b }
}

// Drags a place to the middle of the window at eight times the size, and returns that view.
fn zoom_in(tab: BrowserTab, place: Vec2) -> Camera {
  var lens = first_view()
  if tab.is_enabled("Show all") { tab.click("Show all") }
  for _ in 0..3 { tab.click("Zoom in") }
  lens.zoom_by(8.0)
  middle = lens.window / 2.0
  for _ in 0..24 {
    pull = (middle - lens.point_over(place)).map(x => x.round().clamp(-200.0, 200.0))
    if pull.length() < 50.0 { break }
    drag(tab, middle, middle + pull)
    lens.drag(middle, middle + pull, 1.0)
  }

  draw(tab)
  lens
}

fn drag(tab: BrowserTab, from: Vec2, to: Vec2) {
  tab.point_at(css("canvas"), F64(from.x), F64(from.y))
  tab.pointer_down()
  tab.point_at(css("canvas"), F64(to.x), F64(to.y))
  tab.pointer_up()
}

// Drawing in software is slow, so it's only turned on for the frames that are looked at.
fn draw(tab: BrowserTab) {
  tab.set_gpu_drawing(true)
  wait(17ms)
  tab.set_gpu_drawing(false)
}

fn Color.is_snow(self) -> Bool { @r > 150 and @b > 200 and @b >= @g >= @r }
fn Color.is_blue_ice(self) -> Bool { @r < 90 and @b > @r + 60 }

// Whether a flag, a climber or the rings round a fall might be drawn over a place.
fn is_busy(shown: World, place: Vec2) -> Bool {
  shown.trip.seen.flags.any((_, flag) => (grid.center(flag.lip) - place).length() < 3.0)
    or shown.trip.parties.any(
      team => (grid.center(team.at) - place).length() < (if team.is_hauling() { 6.0 } else { 2.5 })
    )
}

test "the first screen has snow, rock, and blue ice just where a crack is open" {
  set_time_limit(3m)

  (tab, shown) = (open_page(), twin())
  glacier = shown.trip.glacier
  expect color_at(tab, vec2(4.0, 55.0)).is_snow()
  expect List
      .filled_by(20, k => color_at(tab, vec2(F32(k) * 9.0 + 5.0, 105.0)))
      .count(seen => seen.b < 140)
    > 6
  var open = 0, covered = 0
  for k in 2..glacier.spans.size - 2 by 5 {
    (span, near) = (glacier.spans[k], glacier.bridges[k - 2..k + 3])
    if span.half_width() < 0.8 or is_busy(shown, span.middle()) { continue }
    if near.all(bridge => bridge.thickness < -1500) {
      expect color_at(tab, span.middle()).is_blue_ice()
      open += 1
    } else if near.all(bridge => bridge.thickness > 0) {
      covered += if color_at(tab, span.middle()).is_snow() { 1 } else { 0 }
    }
  }

  expect open > 5 and covered > 40
}

test "a browser with no GPU is told so" {
  tab = test_tabs.open_tab("/")
  wait(100ms)
  expect tab.is_visible("This page needs WebGPU.")
}

fn Color.is_pack(self) -> Bool { @r > 200 and 90 < @g < 190 and @b < 110 }

test "climbers are drawn where their parties are, with packs only if they carry some" {
  set_time_limit(3m)

  (tab, shown) = (open_page(), twin())
  for has_packs in [true, false] {
    k = lone_party(shown, has_packs)
    (second, leader) = (shown.ropes[k].place(1, 0.0), shown.ropes[k].place(0, 0.0))
    lens = zoom_in(tab, second)
    back = second + (second - leader).normalize_or_zero() * 0.15
    expect not color_at(tab, second, lens).is_snow()
    expect color_at(tab, back, lens).is_pack() == has_packs
  }
}

// A party that's standing still, with no other near it.
fn lone_party(shown: World, has_packs: Bool) -> Int {
  for k, team in shown.trip.parties {
    place = shown.ropes[k].place(0, 0.0)
    is_alone = shown.ropes.count(other => (other.place(0, 0.0) - place).length() < 5.0) == 1
    if is_alone and shown.ropes[k].speed(1) < 0.08 and (team.load > 0) == has_packs { return k }
  }

  panic("there's no such party")
}

test "footprints darken the snow where parties have walked, and nowhere else" {
  set_time_limit(4m)

  (tab, shown) = (open_page(), twin())
  seen = shown.trip.seen
  var tracked = List<Int>(), clean = List<Int>()
  for cell in 30 * grid.columns..80 * grid.columns by 11 {
    (place, near) = (grid.center(cell), grid.around(cell, 2))
    if near.any(other => seen.is_blocked(other) or seen.track_age(other) < 25) { continue }
    if seen.freshness(cell) > 85 { tracked.push(color_at(tab, place).r) }
    if near.all(other => seen.freshness(other) == 0) { clean.push(color_at(tab, place).r) }
  }

  expect tracked.size > 10 and clean.size > 10
  expect tracked.sum() / tracked.size < clean.sum() / clean.size - 12
}

fn Color.is_red(self) -> Bool { @r > 190 and @g < 90 and @b < 100 }
fn Color.is_yellow(self) -> Bool { @r > 190 and @g > 170 and @b < 90 }

test "a warning is a red flag, and a wand is a yellow one" {
  set_time_limit(4m)

  (tab, seen) = (open_page(), twin().trip.seen)
  for kind in [FlagKind.warning, :wand] {
    // The flag that's furthest east of its kind has no other's cloth over it.
    danger = seen.flags.keys()
        .filter(cell => seen.flags.get(cell)?.kind == kind)
        .max_by(grid.column_of)
      else panic("there's no such flag")
    flag = Pennant.of(danger, seen.flags[danger], seen.now)
    cloth = flag.foot + vec2(0.2, -0.75) * flag.height
    color = color_at(tab, cloth, zoom_in(tab, cloth))
    expect if kind == :warning { color.is_red() } else { color.is_yellow() }
  }
}

test "a fallen climber hangs in the crevasse, inside a red ring" {
  set_time_limit(4m)

  (tab, shown) = (open_page(), twin())
  fall = falls.gather(shown).first_where(it => 0.25 < it.done < 0.55) else panic("nobody is down")
  lens = zoom_in(tab, fall.at)
  expect not color_at(tab, fall.at, lens).is_snow()
  expect grid.bearings.count(
    way => color_at(tab, fall.at + vec2(F32(way.east), F32(way.south)) * 0.35, lens).is_blue_ice()
  ) >= 4
  radius = 0.6 + shading.fract(fall.done * 4.0) * 3.5
  (on, beside) = (
    color_at(tab, fall.at + vec2(0.0, radius), lens),
    color_at(tab, fall.at + vec2(0.0, radius + 0.1), lens),
  )
  expect on.r - on.g > beside.r - beside.g + 10
}
