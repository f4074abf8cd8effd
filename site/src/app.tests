// These open the page on a GPU, and look in the picture for each thing that the viewer watches.
import shading { fract }
import test_tabs { css, open_tab, wait }
import ./picture/camps
import ./picture/falls { Puff }
import ./picture/flags { Pennant }
import ./picture/ladders as planks { Plank }
import ./rules/grid
import ./rules/ladders
import ./rules/party { Party }
import ./rules/surface { FlagKind }
import ./rules/valley { Camp }
import ./story
import ./tools { Tool }
import ./twins { twin, twin_when }
import ./viewer { Color, open, open_at }

with test_tabs

test "a browser with no GPU is told so" {
  tab = open_tab("/")
  wait(100ms)
  expect tab.is_visible("This page needs WebGPU.")
}

// Whether a flag, a climber or the rings round a fall might be drawn over a place.
fn is_busy(shown: World, place: Vec2) -> Bool {
  shown.trip.seen.flags.any((_, flag) => (grid.center(flag.lip) - place).length() < 3.0)
    or shown.trip.parties.any(
      team => (grid.center(team.at) - place).length() < (if team.is_hauling() { 6.0 } else { 2.5 })
    )
}

test "the first screen has snow, rock, and blue ice just where a crack is open" {
  set_time_limit(10m)

  (page, shown) = (open("/"), twin(world.head_start))
  glacier = shown.trip.glacier
  page.draw()
  expect page.color_at(vec2(4.0, 55.0)).is_snow()
  expect List
      .filled_by(20, k => page.color_at(vec2(F32(k) * 9.0 + 5.0, 105.0)))
      .count(seen => seen.b < 140)
    > 6
  var holes = 0, covered = 0
  for k in 2..glacier.spans.size - 2 by 5 {
    (span, near) = (glacier.spans[k], glacier.bridges[k - 2..k + 3])
    if span.half_width() < 0.8 or is_busy(shown, span.middle()) { continue }
    if near.all(bridge => bridge.thickness < -1500) {
      expect page.color_at(span.middle()).is_blue_ice()
      holes += 1
    } else if near.all(bridge => bridge.thickness > 0) and page.color_at(span.middle()).is_snow() {
      covered += 1
    }
  }

  expect holes > 5 and covered > 40
}

fn lone_party(shown: World, has_packs: Bool) -> Int {
  lone_party_where(shown, team => (team.load > 0) == has_packs)
}

fn lone_party_where(shown: World, is_wanted: fn(Party) -> Bool) -> Int {
  for k, team in shown.trip.parties {
    place = shown.ropes[k].place(0, 0.0)
    is_alone = shown.ropes.count(other => (other.place(0, 0.0) - place).length() < 5.0) == 1
    if is_alone and is_wanted(team) { return k }
  }

  panic("there's no such party")
}

test "climbers are drawn where their parties are, with packs only if they carry some" {
  set_time_limit(10m)

  shown = twin(8)
  var page = open_at(shown)
  for has_packs in [true, false] {
    line = shown.ropes[lone_party(shown, has_packs)]
    page.zoom_in(line.place(1, 0.0))
    page.draw()
    for k in 1..4 {
      (climber, ahead) = (line.place(k, 0.0), line.place(k - 1, 0.0))
      expect not page.color_at(climber).is_snow()
      expect page.color_at(climber + (climber - ahead).normalize_or_zero() * 0.15).is_pack()
        == has_packs
    }
  }
}

test "a thin rope joins each climber to the one ahead, and ends at the last" {
  set_time_limit(10m)

  shown = twin(8)

  // A bold party's red jackets could pass for a rope.
  line = shown.ropes[lone_party_where(shown, team => team.navigator.temperament == :steady)]
  var page = open_at(shown)
  page.zoom_in(line.place(1, 0.0))
  page.draw()
  for k in 1..4 {
    (climber, ahead) = (line.place(k, 0.0), line.place(k - 1, 0.0))
    (between, along) = (climber.mix(ahead, 0.5), ahead - climber)
    expect page.colors_across(between, along).any(Color.is_rope)
    expect not page.colors_across(between + along.perpendicular() * 0.2, along).any(Color.is_rope)
    if k == 3 {
      expect not page.colors_across(climber - along * 0.6, along).any(Color.is_rope)
    }
  }
}

test "a leader who is probing holds a probe out toward that cell, and one who is walking has none" {
  set_time_limit(10m)

  shown = twin(8)
  prober = lone_party_where(shown, team => team.task is :probing(_) and team.ticks_left < 4)
  walker = lone_party_where(shown, team => team.task is :stepping(_))
  var page = open_at(shown)
  for k in [prober, walker] {
    (leader, target) = (shown.ropes[k].place(0, 0.0), shown.trip.parties[k].touched_cell())
    ahead = if k == prober {
      (grid.center(target) - leader).normalize_or_zero()
    } else {
      shown.ropes[k].facing
    }

    page.zoom_in(leader)
    page.draw()
    expect page.colors_across(leader + ahead * 0.42, ahead).any(Color.is_probe) == (k == prober)
    expect not page.colors_across(leader + ahead * 0.95, ahead).any(Color.is_probe)
  }
}

test "footprints darken the snow where parties have walked" {
  set_time_limit(10m)

  shown = twin(12)
  (page, seen) = (open_at(shown), shown.trip.seen)
  page.draw()
  var tracked = List<Int>(), beside = List<Int>()
  for stride in shown.strides.batches[shown.strides.latest - 4] {
    clean = stride.to + vec2(0.0, 3.0)
    if tracked.size == 60 or is_busy(shown, stride.to) { continue }
    if grid.around(grid.nearest_cell(clean), 1)
        .any(cell => seen.freshness(cell) > 0 or seen.is_blocked(cell)) {
      continue
    }

    tracked.push(page.color_at(stride.to).r)
    beside.push(page.color_at(clean).r)
  }

  expect tracked.size > 20
  expect tracked.sum() / tracked.size < beside.sum() / beside.size - 12
}

fn Puff.is_deep(self) -> Bool { 0.25 < @done < 0.45 }

test "a fallen climber hangs in the crevasse, inside a red ring" {
  set_time_limit(10m)

  shown = twin_when(0, it => falls.gather(it).any(Puff.is_deep))
  fall = falls.gather(shown).first_where(Puff.is_deep) else panic("nobody is down")
  var page = open_at(shown)
  page.zoom_in(fall.at)
  page.draw()
  expect not page.color_at(fall.at).is_snow()
  expect page.colors_round(fall.at, 1.0).count(color => color.is_blue_ice()) > 30
  ring = fall.at + vec2(0.0, 0.6 + fract(fall.done * 4.0) * 3.5)
  (on, beside) = (page.color_at(ring), page.color_at(ring + vec2(0.0, 0.1)))
  expect on.r - on.g > beside.r - beside.g + 10
}

test "followers whose bridge has dropped are drawn on its edge, and not over the blue" {
  set_time_limit(10m)

  shown = twin(263)
  var page = open_at(shown)
  page.zoom_in(vec2(97.5, 64.5))
  page.draw()

  // It's night, so a pack is dim, but it's still the only thing here that's more red than blue.
  expect page.colors_round(vec2(97.2, 64.65), 1.1).all(color => color.b > color.r + 20)
  for k in 1..4 {
    (climber, ahead) = (shown.ropes[318].place(k, 0.0), shown.ropes[318].place(k - 1, 0.0))
    pack = page.color_at(climber + (climber - ahead).normalize_or_zero() * 0.15)
    expect climber.x > 97.5 and pack.r > pack.b + 20
  }

  expect page.counts() == ["1,336", "1,360", "2,344", "4", "112"]
}

// The flag that's furthest east of its kind has no other's cloth over it.
fn furthest_east(shown: World, kind: FlagKind) -> Pennant? {
  flags.gather(shown.trip.seen)
    .filter(flag => flag.is_warning == (kind == :warning) and flag.height > 0.7)
    .max_by(flag => flag.foot.x)
}

test "a warning is a red flag, and a wand is a yellow one" {
  set_time_limit(10m)

  shown = twin_when(0, it => it.trip.rescues > 0)
  var page = open_at(shown)
  for kind in FlagKind.all {
    flag = furthest_east(shown, kind) else panic("there's no such flag")
    cloth = flag.foot + vec2(0.2, -0.75) * flag.height
    page.zoom_in(cloth)
    page.draw()
    expect if kind == :warning {
      page.color_at(cloth).is_red()
    } else {
      page.color_at(cloth).is_yellow()
    }
  }
}

test "warmth glows where it's held, and snow falls from a shadow" {
  set_time_limit(10m)

  (page, warmed, snowy) = (open("/?second=0"), vec2(12.0, 90.0), vec2(12.0, 19.0))
  page.draw()
  expect page.colors_round(warmed, 8.0).all(color => color.b > color.r)
  expect page.colors_round(snowy, 8.0).all(color => color.r < 250)
  page.touch("Warm", warmed, time: 500ms)
  page.touch("Snow", snowy, time: 500ms)
  page.draw()
  expect page.colors_round(warmed, 8.0).all(color => color.r > color.b + 15)
  expect page.colors_round(snowy, 8.0).count(color => color.r < 190) > 40
  expect page.colors_round(snowy, 8.0).any(color => color.r > 250)

  // From the keyboard, the tool is used in the middle of the view.
  middle = vec2(96.0, 54.0)
  expect page.colors_round(middle, 8.0).count(color => color.r > color.b + 15) < 20
  page.tab.press("w")
  page.tab.press_in(css("canvas"), "enter")
  wait(40ms)
  page.draw()
  expect page.colors_round(middle, 8.0).count(color => color.r > color.b + 15) > 70
}

test "a tap lays a ladder over a crevasse, and another lifts it" {
  set_time_limit(10m)

  shown = twin(0)
  (glacier, seen) = (shown.trip.glacier, shown.trip.seen)
  hole = glacier.spans.first_where(
    span => glacier.thickness(span.west) < -2500
      and not is_busy(shown, span.middle())
      and span.middle().y > 20.0
  ) else panic("none is open")
  site = ladders.site_near(hole.middle(), glacier, seen) else panic("it has no footing")
  rung = Plank.of(site, 1.0).center
  var page = open_at(shown)
  page.zoom_in(rung)
  page.touch("Ladder", hole.middle())
  page.draw()
  expect page.color_at(rung).r > page.color_at(rung).b + 60
  expect page.color_at(rung + vec2(0.21, 0.0)).is_blue_ice()
  page.touch("Ladder", hole.middle())

  // While the pointer is there, a faint one shows where the next would go.
  page.draw()
  expect page.color_at(rung).r > 120
  page.tab.click("Look")
  page.draw()
  expect page.color_at(rung).is_blue_ice()
}

test "where a tap would take a ladder back, the pointer has a ring and no faint ladder" {
  set_time_limit(10m)

  var page = open("/?second=0")
  spot = vec2(102.5, 52.5)
  rung = vec2(106.0, 52.5)
  on_ring = [spot + vec2(0.0, 1.0), spot - vec2(0.0, 1.0), spot - vec2(1.0, 0.0)]
  page.zoom_in(spot)
  page.touch("Ladder", spot)
  page.draw()
  ringed = on_ring.map(place => page.color_at(place))
  expect page.color_at(rung).r > page.color_at(rung).b + 60
  pointed_at = page.colors_round(rung, 3.0)
  page.tab.click("Look")
  page.draw()
  for k, place in on_ring { expect ringed[k].r < page.color_at(place).r - 30 }
  expect page.colors_round(rung, 3.0) == pointed_at
}

test "the ledger and the camps' labels give the expedition's own counts" {
  set_time_limit(10m)

  shown = twin_when(0, it => it.trip.rescues > 1 and it.trip.falls > it.trip.rescues)
  (page, trip) = (open_at(shown), shown.trip)
  carried = trip.parties.sum(team => team.load)
  waiting = trip.books.stock(:north_depot) + trip.books.stock(:south_depot)
  down = trip.parties.count(team => team.task == :hauling)
  figures = [waiting, carried, trip.books.supplied - waiting - carried, down, trip.rescues]
  expect page.tab.texts(css(".ledger dt"))
    == ["Packs waiting", "Carried", "Delivered", "Hauling out", "Rescued"]
  expect page.counts() == figures.map(figure => figure.with_commas())
  expect page.tab.texts(css(".camp"))
    == Camp.all.map(camp => "{camp.title} {trip.books.stock(camp).with_commas()}")
}

test "a camp has tents, and a crate for every forty packs" {
  set_time_limit(10m)

  shown = twin(0)
  crates = shown.trip.books.stock(:north_depot).ceil_div(40)
  var page = open_at(shown)
  page.zoom_in(Camp.north_depot.place() - vec2(3.0, 0.0))
  page.draw()
  expect page.color_at(camps.crate(:north_depot, crates - 1).at).is_pack()
  expect page.color_at(camps.crate(:north_depot, crates).at).b > 180
  expect page.colors_round(camps.tent(:north_depot, 0).at, 0.8).all(color => color.b < 180)
}

test "at night the snow is dark blue, and headlamps light it ahead of the climbers" {
  set_time_limit(10m)

  shown = twin(250)
  page = open_at(shown)
  page.draw()
  expect page.colors_round(vec2(14.0, 92.0), 4.0)
    .all(color => color.r < 80 and color.b > color.r + 30)
  ahead = shown.ropes[..60].map(line => page.color_at(line.place(0, 0.0) + line.facing * 0.7))
  expect ahead.count(color => color.r > 120) > 45
}

test "the viewer can see the hidden bridges, in green if they're strong and red if they're weak" {
  set_time_limit(10m)

  shown = twin(0)
  page = open_at(shown)
  page.tab.click("Hidden bridges")
  page.draw()
  expect page.tab.texts(css(".key")) == ["Only you can see these: strong worn too weak"]
  var strong = 0, weak = 0
  for k, span in shown.trip.glacier.spans {
    if span.half_width() < 0.6 or is_busy(shown, span.middle()) { continue }
    near = shown.trip.glacier.bridges[max(k - 1, 0)..][..2]
    if near.all(bridge => bridge.thickness > 9000) and strong < 20 {
      expect page.color_at(span.middle()).g > page.color_at(span.middle()).r + 20
      strong += 1
    } else if near.all(bridge => 300 < bridge.thickness < 1600) {
      expect page.color_at(span.middle()).r > page.color_at(span.middle()).g + 40
      weak += 1
    }
  }

  expect strong == 20 and weak > 3
}

test "a red helicopter hovers over the depot that it restocks" {
  set_time_limit(10m)

  shown = twin_when(0, it => it.trip.helicopter is :flying(_, ticks) and ticks > 115)
  :flying(depot, _) = shown.trip.helicopter else panic("it isn't flying")
  cabin = depot.place() - vec2(5.5, 0.0)
  var page = open_at(shown)
  page.zoom_in(cabin)
  page.draw()
  expect page.colors_round(cabin, 0.8).count(color => color.r > 140 and color.g < 80) > 70
}

test "the camera follows a party that's tapped, or a rescue, and says what it's doing" {
  set_time_limit(10m)

  shown = twin_when(5, it => it.recent_fall() is not none)
  (page, k) = (open_at(shown), lone_party(shown, true))
  page.touch("Look", shown.ropes[k].place(1, 0.0))
  wait(3s)
  expect page.tab.texts(css(".hint")) == [story.tell(shown.trip.parties[k], shown.trip.seen)]
  page.draw()

  // The second climber is now in the middle of the window, and large enough to show its pack.
  middle = vec2(96.0, 54.0)
  expect page.colors_round(middle, 4.0).count(color => color.is_pack()) > 2
  page.tab.click("Watch a rescue")
  wait(100ms)
  expect page.tab.has_text(css(".hint"), "is hauling its leader out.")
  page.tab.click("Show all")
  wait(100ms)
  expect page.tab.texts(css(".hint")) == [Tool.look.hint]
}

test "the world runs at its pace, and carries on after the GPU has been lost" {
  set_time_limit(10m)

  page = open("/?second=0")
  page.tab.set_frame_rate(10)
  page.tab.click("Fast")
  wait(5s)
  page.tab.click("Pause")
  wait(200ms)
  figures = page.counts()
  delivered = figures[2].to_int() else panic("it isn't a number")
  expect twin(19).trip.books.delivered.sum() <= delivered <= twin(21).trip.books.delivered.sum()

  page.tab.set_frame_rate(60)
  wait(200ms)
  page.draw()
  before = page.colors_round(vec2(96.0, 54.0), 100.0)
  page.tab.lose_gpu(missing_for: 1s)
  wait(5s)
  page.draw()
  after = page.colors_round(vec2(96.0, 54.0), 100.0)
  expect page.counts() == figures
  expect List.filled_by(100, k => before[k] == after[k]).count(is_same => is_same) > 95
}
