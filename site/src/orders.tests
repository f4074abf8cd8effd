// Giving orders, as a viewer does it on the page.
import test_tabs { css, wait }
import ./picture/climbers
import ./rules/navigator { Temperament }
import ./twins { twin }
import ./viewer { Viewer, in_the_past, open }
import ./world { World }

with test_tabs

const control = ".orders > button"

fn standing(page: Viewer) -> Text { page.tab.texts(css("{control} b")).join(" and ") }

fn option(order: Str) -> Text { css("[role=menuitemradio] b", text: order) }

fn choose(page: Viewer, order: Str) {
  page.tab.click(css(control))
  page.tab.click(option(order))
  wait(40ms)
}

test "the page opens at Usual, and orders that end there before Play change nothing" {
  set_time_limit(10m)

  page = open("/")
  expect standing(page) == "Usual" and page.counts() == ["1,868", "1,312", "900", "7", "25"]
  for order in ["Careful", "Hurry", "Usual"] {
    choose(page, order)
    expect standing(page) == order
  }

  page.play_and_pick(160)
  expect page.counts() == ["1,264", "1,360", "1,456", "15", "49"]
}

test "Careful comes to the same at Play as at Fast" {
  set_time_limit(20m)

  page = open("/")
  choose(page, "Careful")
  if each(true, false) {
    page.tab.set_frame_rate(5)
    page.tab.click("Play")
    wait(179s)
  }

  page.play_and_pick(280)
  expect page.counts() == ["1,680", "1,356", "2,004", "0", "54"]
  page.pick(160)
  expect page.counts() == ["1,460", "1,336", "1,284", "0", "36"] and standing(page) == "Careful"
}

test "the control shows the order that stood at a second, and follows a replay" {
  set_time_limit(10m)

  page = open("/")
  choose(page, "Careful")
  page.play_and_pick(130)
  expect page.counts() == ["1,652", "1,364", "1,064", "0", "36"]
  choose(page, "Usual")
  page.play_and_pick(160)
  expect page.counts() == ["1,368", "1,352", "1,360", "6", "38"]
  choose(page, "Hurry")
  page.play_and_pick(190)
  expect page.counts() == ["1,488", "1,456", "1,616", "17", "62"]

  page.pick(100)
  expect standing(page) == "Usual"
  for (second, order) in [(101, "Careful"), (131, "Usual")] {
    page.play_until(second)
    expect standing(page) == order and page.notice() == [in_the_past]
  }

  page.press("Now")
  expect standing(page) == "Hurry"
}

test "in the past, the order that stands begins no new try, and another does" {
  set_time_limit(10m)

  page = open("/?second=12")
  choose(page, "Hurry")
  page.press("Logbook")
  page.press("Back 10 seconds")
  choose(page, "Usual")
  expect page.notice() == [in_the_past]
  choose(page, "Hurry")
  expect page.notice() == [] and standing(page) == "Hurry"
  for (try_shown, second) in [("current", 2), ("abandoned", 12)] {
    marks = ".{try_shown} .mark.with-order"
    expect page.tab.attribute(css(marks), "aria-label") == "Order used at second {second}"
  }
}

test "a press on the glacier that only closes the list uses no tool" {
  set_time_limit(10m)

  page = open("/?second=12")
  page.press("Logbook")
  page.press("Back 10 seconds")
  page.press(css(control))
  page.tab.point_at(css(".floating-backdrop"), 200.0, 300.0)
  page.touch_here(100ms)
  expect page.tab.count(option("Usual")) == 0 and page.notice() == [in_the_past]
  page.tab.point_at(css("canvas"), 200.0, 300.0)
  page.touch_here(100ms)
  expect page.notice() == []
}

test "a keyboard or a finger can give each order, and the tool and the pace stay as they were" {
  set_time_limit(10m)

  var page = open("/?second=0")
  pace = each("Pause", "Fast")
  for button in ["Ladder", pace] { page.press(button) }
  page.tab_to("Orders: Usual")
  for (key, order) in [("down", "Careful"), ("end", "Hurry"), ("home", "Usual")] {
    page.press_keys(["enter", key, "enter"])
    expect standing(page) == order
  }

  for (key, order) in [("h", "Hurry"), ("c", "Careful"), ("u", "Usual")] {
    page.press_keys([key])
    expect standing(page) == order
  }

  page.resize(390, 844)
  for order in ["Careful", "Hurry", "Usual"] {
    page.tab.tap(css(control))
    page.tab.tap(option(order))
    wait(40ms)
    expect standing(page) == order
  }

  for kept in ["Ladder", pace] { expect page.tab.attribute(kept, "aria-pressed") == "true" }
}

test "the other shortcuts still work after an order has been chosen" {
  set_time_limit(10m)

  page = open("/?second=0")
  choose(page, "Hurry")
  page.press_keys(["d"])
  expect page.tab.attribute("Ladder", "aria-pressed") == "true"
}

// A party of this temperament that has just come up to a track that's about ten seconds old.
fn at_ten_second_track(shown: World, temperament: Temperament) -> Int? {
  seen = shown.trip.seen
  shown.trip.parties.find_where(team => {
    ahead = team.touched_cell()
    team.navigator.temperament == temperament
      and team.ticks_left == team.duration - 1
      and seen.track_age(team.at) == 0
      and team.task is :probing(_) | :stepping(_)
      and 90 <= seen.track_age(ahead) <= 110
      and seen.ground[ahead] == :snow
      and not seen.flags.has(ahead)
  })
}

test "a followed party's caption says what the order has it do, and it keeps its name and jacket" {
  set_time_limit(10m)

  (order, temperament, name, doing) = each(
    (Order.careful, Temperament.bold, "A bold party", "is probing a track that it doesn't trust."),
    (Order.hurry, Temperament.wary, "A wary party", "is trusting the footprints ahead."),
  )
  var shown = twin(100)
  jackets = climbers.gather(shown).map(climber => climber.jacket)
  shown.give_order(order)
  shown.advance(1.0)
  while at_ten_second_track(shown, temperament) is none { shown.advance(1.0) }
  k = at_ten_second_track(shown, temperament) else panic("the loop waits for one")
  expect climbers.gather(shown).map(climber => climber.jacket) == jackets

  var page = open("/")
  choose(page, order.label)
  page.play_and_pick(shown.seconds().to_int_clamped())
  page.press("Logbook")
  page.zoom_in(shown.ropes[k].place(1, 1.0))
  page.touch("Look", shown.ropes[k].place(1, 1.0))
  caption = page.hint()
  expect caption.starts_with(name) and caption.ends_with(doing)
}
