// Whether anything is covered: a panel, a button, a camp or a followed party. `out_of_place` is the
// rule for panels and buttons, and two tests try it in every window. Each of the others is named
// for what it adds.
import random
import test_tabs { BoundingBox, css, wait }
import ./picture/camps { Prop }
import ./plot { Plot }
import ./rules/party { rope_size }
import ./rules/valley { Camp }
import ./twins { opened_at, twin }
import ./viewer { Viewer, in_the_past, open }
import ./world { World }

with test_tabs

fn overlapping(boxes: [BoundingBox]) -> List<BoundingBox> {
  boxes.filter(box => boxes.count(other => other.overlaps(box)) > 1)
}

fn holds(outer: BoundingBox, inner: BoundingBox) -> Bool {
  outer.x <= inner.x <= outer.x + outer.width - inner.width
    and outer.y <= inner.y <= outer.y + outer.height - inner.height
}

// Whatever is covered, or sticks out of its panel or the window. The red marks are left out, since
// they're part of the chart, which cuts off those at its ends.
fn out_of_place(page: Viewer) -> List<BoundingBox> {
  window = page.tab.bounding_box(css("main"))
  panels = page.tab.bounding_boxes(css(".panel, .zoom button"))
  parts = page.tab.bounding_boxes(css("button:not(.chart *), .chart, .panel :is(dt, dd, p)"))
  overlapping(panels)
    + overlapping(parts)
    + panels.filter(panel => not holds(window, panel))
    + parts.filter(part => not panels.any(panel => holds(panel, part)))
}

// Those of some boxes that lie under whatever matches a selector.
fn under(page: Viewer, selector: Str, boxes: [BoundingBox]) -> List<BoundingBox> {
  covers = page.tab.bounding_boxes(css(selector))
  expect not covers.is_empty()
  boxes.filter(box => covers.any(cover => cover.overlaps(box)))
}

// ## Panels and buttons

// The smallest windows, common ones, and others drawn at random, most of them small.
fn windows() -> List<(Int, Int)> {
  var sizes: List<(Int, Int)> = [(568, 320), (640, 360), (667, 375), (844, 390), (2560, 320)]
  sizes += [(320, 568), (360, 640), (390, 844), (768, 1024), (320, 1200), (1920, 1080)]
  var rng = random.new(1)
  for _ in 0..30 {
    sizes.push((rng.between(568, 1100), 320))
    sizes.push((rng.between(568, 1100), rng.between(320, 600)))
    sizes.push((rng.between(320, 800), 568))
  }

  sizes
}

test "in any window, with a mouse or a touch screen, no panel or button covers another" {
  set_time_limit(20m)

  var page = open("/?second=280", has_touch_screen: each(false, true))
  page.press("Hidden bridges")
  for size in windows() {
    page.resize(size.0, size.1)
    for _ in 0..2 {
      expect (size, out_of_place(page)) == (size, [])
      page.tab.press("o")
    }
  }
}

fn tap(page: Viewer, button: Str) {
  page.press_middle(page.tab.bounding_box(button), has_finger: true)
}

test "on a touch screen, a tap on Help or Logbook doesn't land on a zoom button" {
  set_time_limit(10m)

  var page = open("/?second=0", has_touch_screen: true)
  for (width, height) in [(780, 360), (810, 1080), (844, 390), (932, 430), (960, 540)] {
    page.resize(width, height)
    expect (width, out_of_place(page)) == (width, [])
    labels = page.tab.bounding_boxes(css(".camp"))
    tap(page, "Help")
    page.tab.click("Close")

    // Close may be just where Logbook is, and a press there too soon would count as a double one.
    wait(1s)
    tap(page, "Logbook")
    expect page.tab.count(css(".logbook")) == 1 and page.tab.bounding_boxes(css(".camp")) == labels
    tap(page, "Logbook")
  }
}

test "with no GPU, the toolbar still fits on a phone, and the zoom buttons are above the dock" {
  set_time_limit(10m)

  var page = open("/", has_gpu: false)
  page.resize(360, 640)
  expect out_of_place(page) == []
  expect under(page, ".dock", page.tab.bounding_boxes(css(".zoom button"))) == []
}

test "the order can be read, covers no camp's label, and leaves the counts on one line" {
  set_time_limit(10m)

  var page = open("/")
  page.press_keys(["c"])
  if each(false, true) {
    page.press("Logbook")
    page.play_until(112)
    page.press("Back 10 seconds")
  }

  for size in [(960, 540), (390, 844), (844, 390), (360, 640), (681, 500)] {
    page.resize(size.0, size.1)
    labels = page.tab.bounding_boxes(css(".camp"))
    expect (size, out_of_place(page) + under(page, ".orders > button", labels)) == (size, [])
    expect page.tab.is_visible("Orders: Careful")
      and page.tab.texts(css(".orders b")) == ["Careful"]
    expect page.tab.bounding_box(css(".orders b")).height >= 15.0
    expect not page.tab.overflows_horizontally(css(".orders > button, .ledger h1"))
    expect page.tab.bounding_box(css(".falls")).y
      == page.tab.bounding_box(css("[aria-label=Packs]")).y
  }
}

// ## The camps

fn box_round(prop: Prop, page: Viewer) -> BoundingBox {
  reach = prop.size * 1.2
  corner = page.lens.point_over(prop.at - reach)
  side = F64(reach * 2.0 * page.lens.pixels_per_cell())
  BoundingBox { x: F64(corner.x), y: F64(corner.y), width: side, height: side }
}

// Every label, every tent, and as many crates as there can be.
fn parts_of_camps(page: Viewer) -> List<BoundingBox> {
  var boxes = page.tab.bounding_boxes(css(".camp"))
  expect boxes.size == 5
  for camp in Camp.all {
    for k in 0..camps.tents_per_camp { boxes.push(box_round(camps.tent(camp, k), page)) }
    for k in 0..camps.most_crates { boxes.push(box_round(camps.crate(camp, k), page)) }
  }

  boxes
}

fn under_zoom_buttons(page: Viewer, boxes: [BoundingBox]) -> List<BoundingBox> {
  expect page.tab.count(css(".zoom button")) == 3
  under(page, ".zoom button", boxes)
}

test "the zoom buttons cover no camp on the first screen" {
  set_time_limit(10m)

  var page = open("/?second=0")
  for (width, height) in [(960, 540), (1440, 810)] {
    page.resize(width, height)
    expect under_zoom_buttons(page, parts_of_camps(page)) == []
  }
}

// Some of these windows are smaller than the page is laid out for, so `out_of_place` would ask too
// much of them.
test "after Show all, every label is in view, and the zoom buttons cover no camp, hint or toolbar" {
  set_time_limit(10m)

  var page = open("/?second=0")
  for width in [320, 390, 479, 480, 600, 681, 769, 844, 899, 900, 1024, 1366, 1920, 2560] {
    for height in [280, 390, 480, 579, 580, 650, 780, 1080] {
      page.resize(width, height)
      page.show_all()
      dock = page.tab.bounding_boxes(css(".dock .panel"))
      covered = under_zoom_buttons(page, parts_of_camps(page) + dock)
      expect (width, height, covered.size) == (width, height, 0)
      window = BoundingBox { x: 0.0, y: 0.0, width: F64(width), height: F64(height) }
      for label in page.tab.bounding_boxes(css(".camp")) { expect holds(window, label) }
    }
  }
}

// ## With the strip open

test "in three common windows, the strip shows all its figures, and leaves the middle fifth clear" {
  set_time_limit(10m)

  var page = open("/?second=200")
  page.press("Logbook")
  page.pick(190)
  page.press("Try again")
  page.press("Back 10 seconds")
  for size in [(960, 540), (390, 844), (844, 390)] {
    page.resize(size.0, size.1)
    (w, h) = (F64(size.0), F64(size.1))
    middle = BoundingBox { x: w * 0.4, y: h * 0.4, width: w * 0.2, height: h * 0.2 }
    expect (size, out_of_place(page) + under(page, ".logbook, .past", [middle])) == (size, [])
    expect not page.tab.overflows_horizontally(css(".logbook, .past, .axis"))
    expect page.tab.texts(css(".current .bar b")).size == 17
  }

  page.resize(320, 568)
  expect page.tab.bounding_box(css(".logbook")).width <= 320.0 - 16.0
}

// The top and bottom of the tallest band across the window that has no panel or button in it.
fn clear_band(page: Viewer) -> (F64, F64) {
  boxes = page.tab.bounding_boxes(css(".panel, button"))
  bands = boxes.filter_map(upper => {
    top = upper.y + upper.height
    (top, try boxes.filter(box => box.y + box.height > top).map(box => box.y).min())
  })

  bands.max_by(((top, bottom)) => (bottom - top).ordered_bits()) else panic("there's only one row")
}

// The camps' labels tell where the camera is.
fn is_in_clear_band(page: Viewer, shown: World, party: Int) -> Bool {
  (labels, (top, bottom)) = (page.tab.bounding_boxes(css(".camp")), clear_band(page))
  (north, south) = (Camp.north_depot.place().y + 9.0, Camp.south_depot.place().y + 9.0)
  scale = (labels[1].y - labels[0].y) / F64(south - north)
  List
    .filled_by(rope_size, k => shown.ropes[party].place(k, shown.unspent))
    .all(place => top < labels[0].y + F64(place.y - north) * scale < bottom)
}

fn faller_at(second: Int) -> Int {
  Plot.of(opened_at(second + 1).current, second).falls[0].party
}

test "on a small phone, a red mark's fall can be watched, and Now can be pressed" {
  set_time_limit(20m)

  has_finger = each(false, true)
  var page = open("/?second=280", has_touch_screen: has_finger)
  (party, start) = (faller_at(166), twin(163))
  page.press("Logbook")
  for size in [(568, 320), (640, 360), (667, 375), (320, 568)] {
    page.resize(size.0, size.1)
    page.press_middle(page.tab.bounding_box("Fall at second 166"), has_finger)
    expect page.shown_second() == 163 and page.notice() == [in_the_past]

    var shown = copy start
    page.tab.set_frame_rate(20)
    page.tab.click("Play")
    for _ in 0..6 {
      wait(1s)
      shown.advance(1.0)
      expect (size, out_of_place(page)) == (size, [])
      expect (size, is_in_clear_band(page, shown, party)) == (size, true)
    }

    expect page.tab.has_text(css(".hint"), "is hauling its leader out.")
    page.tab.set_frame_rate(60)
    wait(50ms)
    page.press_middle(page.tab.bounding_box("Now"), has_finger)
    expect page.shown_second() == 280 and page.notice() == []
  }
}

// A party with the longest kind of caption, as far as can be from the glacier's middle row.
fn awkward_party(shown: World) -> Int {
  shown.ropes
      .filter(line => {
        team = shown.trip.parties[line.number]
        team.load > 0 and team.task is :probing(_) and team.reading == :doubtful_track
      })
      .min_by(line => line.place(0, 0.0).y.ordered_bits())?.number
    else panic("nobody distrusts a track")
}

test "in any window in the past, all is clear, with a band of glacier for the followed party" {
  set_time_limit(40m)

  var page = open("/?second=280", has_touch_screen: each(false, true))
  shown = twin(100)
  party = awkward_party(shown)
  page.press("Logbook")
  page.pick(110)
  for button in ["Try again", "Back 10 seconds", "Hidden bridges"] { page.press(button) }
  page.zoom_in(shown.ropes[party].place(0, 0.0))
  page.touch("Look", shown.ropes[party].place(0, 0.0))
  needed = ".ledger dd, .orders b, .chart, .axis > span, .comparison, .past p, .hint, button"
  red_marks = css(".chart button")
  said = page.tab.texts(css(needed))
  expect page.tab.has_text(css(".hint"), "doesn't trust") and page.notice() == [in_the_past]
  for k, size in windows() {
    page.resize(size.0, size.1)
    (top, bottom) = clear_band(page)
    expect (size, out_of_place(page)) == (size, []) and (size, bottom - top >= 50.0) == (size, true)
    expect (size, page.tab.texts(css(needed)).size) == (size, said.size)
    (chart, mark) = (page.tab.bounding_box(css(".chart")), page.tab.bounding_boxes(red_marks)[1])
    expect holds(chart, mark)

    // The wheel takes the view as far out as it goes, or as far in, and the party stays followed.
    page.tab.point_at(css("canvas"), 100.0, (top + bottom) / 2.0)
    for _ in 0..3 {
      page.tab.scroll_by(css("canvas"), 0.0, if k % 2 == 0 { 900.0 } else { -900.0 })
    }

    wait(20ms)
    expect (size, is_in_clear_band(page, shown, party)) == (size, true)

    page.tab.press("o")
    expect (size, out_of_place(page)) == (size, [])
    page.tab.press("o")
  }
}
