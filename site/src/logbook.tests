import random
import shading { Vec2, vec2 }
import ./rules/expedition
import ./rules/grid
import ./rules/navigator { Order }
import ./tally { Tally }
import ./twins { counts_of, good_site, opened_at, twin }

fn are_same(one: World, other: World) -> Bool {
  expedition.are_equal(one.trip, other.trip)
    and (one.ropes, one.strides, one.unspent) == (other.ropes, other.strides, other.unspent)
}

// There's no crack in reach of this.
const bare_snow = vec2(11.5, 36.5)

test "going back shows the world as a page that's opened at that second does" {
  set_time_limit(5m)

  var book = opened_at(280)
  expect (book.oldest(), book.furthest) == (100, 280) and not book.is_past()
  expect book.comparison() is none
  book.go_to(160)
  expect book.is_past() and counts_of(book.shown) == [1264, 1360, 1456, 15, 49]
  expect are_same(book.shown, twin(160))
  book.go_to(95)
  expect book.second() == 100 and are_same(book.shown, twin(100))
  book.use_tool(:ladder(bare_snow))
  expect book.is_past() and book.comparison() is none
  book.go_to_present()
  expect counts_of(book.shown) == [1188, 1340, 2512, 1, 119] and not book.is_past()
}

test "a second begins before its tools, and Now comes back to just where it was left" {
  var book = opened_at(3)
  book.use_tool(:ladder(good_site))
  book.go_to(3)
  book.advance(0.0)
  expect book.is_past() and are_same(book.shown, twin(3))
  book.advance(0.25)
  expect not book.is_past() and book.shown.trip.seen.ladders.size == 1
  book.use_tool(:snow(good_site, 0.8))
  left = copy book.shown
  book.go_to(1)
  book.advance(0.33)
  book.go_to_present()
  expect are_same(book.shown, left) and not book.is_past()
}

test "a use comes again at its own moment, even between two ticks" {
  var book = opened_at(1)
  book.advance(0.05)
  book.use_tool(:ladder(good_site))
  book.advance(1.0)
  book.go_to(1)
  book.advance(0.04)
  expect book.shown.trip.seen.ladders == []
  book.advance(0.02)
  expect book.shown.trip.seen.ladders.size == 1 and book.is_past()
}

test "an earlier ladder is laid again by itself, unless the viewer tries again first" {
  set_time_limit(5m)

  var book = opened_at(220)
  book.go_to(120)
  book.use_tool(:ladder(good_site))
  expect book.oldest() == 40 and not book.is_past()
  book.advance(100.0)
  expect counts_of(book.shown) == [1668, 1488, 1884, 3, 80]

  book.go_to(110)
  book.advance(10.0)
  expect book.shown.trip.seen.ladders == []
  book.advance(0.0625)
  expect book.shown.trip.seen.ladders.size == 1
  book.advance(99.9375)
  expect counts_of(book.shown) == [1668, 1488, 1884, 3, 80] and not book.is_past()
  expect book.comparison() == Comparison { second: 220, delivered: -12, falls: -20 }

  book.go_to(120)
  book.try_again()
  book.advance(100.0)
  expect counts_of(book.shown) == [1668, 1476, 1896, 5, 98] and are_same(book.shown, twin(220))
  expect book.comparison() == Comparison { second: 220, delivered: 12, falls: 20 }
}

test "a try is compared with the abandoned one, until that one's last second has left the strip" {
  set_time_limit(5m)

  var book = opened_at(220)
  book.go_to(120)
  book.use_tool(:ladder(good_site))
  expect book.comparison() == Comparison { second: 120, delivered: 0, falls: 0 }
  book.advance(40.0)
  expect book.comparison() == Comparison { second: 160, delivered: 0, falls: -9 }
  book.advance(10.5)
  expect book.comparison() == Comparison { second: 170, delivered: 16, falls: -10 }
  book.go_to(160)
  expect book.comparison() == Comparison { second: 160, delivered: 0, falls: -9 }
  for seconds in [60, 30, 150] {
    book.advance(F32(seconds))
    expect book.comparison() == Comparison { second: 220, delivered: -12, falls: -20 }
  }

  book.advance(1.0)
  expect book.second() == 401 and book.comparison() is none
  expect (book.current.first, book.copies.size) == (2200, 19)
}

test "a viewer who has paused can use tools for ever, and the diary stays short" {
  set_time_limit(2m)

  var book = opened_at(2), plain = twin(2)
  for k in 0..3000 {
    place = vec2(F32(k * 7 % 192), F32(k * 13 % 108))
    book.use_tool(:warm(place, 0.1))
    book.use_tool(:snow(place + 9.0, 0.1))
    book.use_tool(:ladder(place))
    plain.warm(place, 0.1)
    plain.snow(place + 9.0, 0.1)
    plain.move_ladder(place)
  }

  expect book.current.entry(20).uses.size == 64
  book.advance(1.0)
  book.go_to(1)
  book.advance(4.0)
  plain.advance(3.0)
  expect plain.trip.seen.ladders.size > 4 and are_same(book.shown, plain)
}

// ## Orders

test "orders that end at Usual before Play leave the glacier as if it had been left alone" {
  set_time_limit(5m)

  var book = opened_at(100)
  expect book.shown.trip.order == :usual and counts_of(book.shown) == [1868, 1312, 900, 7, 25]
  for order in [Order.careful, :hurry, :usual] { book.use_tool(:order(order)) }
  book.advance(60.0)
  expect counts_of(book.shown) == [1264, 1360, 1456, 15, 49] and are_same(book.shown, twin(160))
}

test "going back brings back the order that stood, and the later ones are given again" {
  set_time_limit(5m)

  var book = opened_at(100)
  for order in [Order.careful, :usual, :hurry] {
    book.use_tool(:order(order))
    book.advance(30.0)
  }

  left = copy book.shown
  expect counts_of(book.shown) == [1488, 1456, 1616, 17, 62]
  for (second, order) in [(161, Order.hurry), (160, :usual), (130, :careful), (100, :usual)] {
    book.go_to(second)
    expect book.shown.trip.order == order
  }

  book.advance(30.0)
  expect counts_of(book.shown) == [1652, 1364, 1064, 0, 36]
  book.advance(60.0)
  expect are_same(book.shown, left) and not book.is_past() and book.comparison() is none
}

test "a new order in the past begins a new try, and the one that stands there does nothing" {
  set_time_limit(5m)

  var book = opened_at(100)
  book.use_tool(:order(:hurry))
  book.advance(60.0)
  book.go_to(100)
  book.use_tool(:order(:usual))
  expect book.is_past() and book.comparison() is none
  book.use_tool(:order(:careful))
  expect not book.is_past()
  book.advance(60.0)
  expect counts_of(book.shown) == [1460, 1336, 1284, 0, 36]
  expect book.comparison() == Comparison { second: 160, delivered: -200, falls: -40 }

  book.go_to(100)
  book.try_again()
  book.advance(60.0)
  expect are_same(book.shown, twin(160))
}

test "an order comes again, though it's among more uses than one tick keeps" {
  var book = opened_at(2)
  for k in 0..100 {
    book.use_tool(:order(if k % 2 == 0 { :hurry } else { :careful }))
  }

  book.use_tool(:warm(good_site, 0.1))
  book.advance(3.0)
  left = copy book.shown
  book.go_to(1)
  book.advance(4.0)
  expect book.shown.trip.order == :careful and are_same(book.shown, left)
}

// ## A busy viewer

// Plays frames of uneven length, and drags Warm through the first five seconds of them. Then it
// brings snow with no time passing, lays seven ladders, and lifts one that's in use.
fn meddle(edit book: Logbook, after_frame: fn(Logbook)) {
  var rng = random.new(1)
  start = book.shown.seconds()
  while book.shown.seconds() < start + 5.0 {
    seconds = F32(rng.between(4, 90)) / 1000.0
    along = (book.shown.seconds() - start) * 12.0
    book.use_tool(:warm(vec2(60.0 + along, 76.0), seconds * 2.0))
    book.advance(seconds)
    after_frame(book)
  }

  for k in 0..200 { book.use_tool(:snow(vec2(40.0 + F32(k) * 0.2, 30.0), 0.03)) }
  var laid = 0, has_lifted = false
  while book.shown.seconds() < start + 70.0 {
    (glacier, seen) = (book.shown.trip.glacier, book.shown.trip.seen)
    crossing = book.shown.trip.parties.filter(team => not glacier.is_firm(team.at))
    if laid < 7 and rng.choice(crossing) is some(team) {
      if ladders.effect_at(grid.center(team.at), glacier, seen) is :lay(_) {
        book.use_tool(:ladder(grid.center(team.at)))
        laid += 1
      }
    } else if not has_lifted and crossing.first_where(it => seen.has_ladder(it.at)) is some(team) {
      book.use_tool(:ladder(grid.center(team.at)))
      has_lifted = true
    }

    book.advance(F32(rng.between(4, 90)) / 1000.0)
    after_frame(book)
  }

  expect has_lifted and book.shown.trip.seen.ladders.size == 5
}

test "all that a busy viewer did comes again, at another pace" {
  set_time_limit(5m)

  // No frame is as long as a tick, so each second is seen before any tool is used in it.
  var book = opened_at(20), first_time = Map<Int, World>()
  meddle(edit book, now => {
    if not first_time.has(now.second()) { first_time[now.second()] = now.shown.on_the_tick() }
  })

  book.go_to(15)
  book.advance(5.0)
  for second in 21..=90 {
    for _ in 0..4 { book.advance(0.25) }
    expect book.is_past() and are_same(book.shown, first_time[second])
  }

  for second in [89, 22, 26, 47] {
    book.go_to(second)
    expect are_same(book.shown, first_time[second])
  }
}

test "trying again in the middle of a drag keeps the warmth until then, and brings no more" {
  set_time_limit(5m)

  var book = opened_at(20), halfway: World? = none
  meddle(edit book, now => {
    if halfway is none and now.second() == 23 { halfway = now.shown.on_the_tick() }
  })

  var let_go = halfway else panic("it was played")
  book.go_to(23)
  book.try_again()
  expect book.shown.trip.sky.at(vec2(90.0, 76.0)).warmth > 0.5
  book.advance(20.0)
  let_go.advance(20.0)
  expect are_same(book.shown, let_go)
}

// ## A plain model

// Its time is in beats, which add up exactly in an F32.
const beats_per_second = 32

// A try is its uses, each with its beat, and the beat that it has reached.
data Script { uses: List<(Int, Deed)> = [], end: Int }

// A fresh world, run to a beat with this many of the uses.
fn Script.run(self, beat: Int, uses: Int) -> World {
  var shown = World.new(1), now = 0
  for (at, deed) in @uses[..uses] {
    shown.advance(F32(at - now) / F32(beats_per_second))
    now = at
    match deed {
      :warm(place, amount) => shown.warm(place, amount)
      :snow(place, amount) => shown.snow(place, amount)
      :ladder(place) => shown.move_ladder(place)
      :order(given) => shown.give_order(given)
      :several(_, _) => panic("no viewer does that")
    }
  }

  shown.advance(F32(beat - now) / F32(beats_per_second))
  shown
}

fn Script.uses_before(self, beat: Int) -> Int { @uses.count(((at, _)) => at < beat) }

fn Script.tally_at(self, second: Int) -> Tally {
  Tally.of(@run(second * beats_per_second, @uses_before(second * beats_per_second)).trip)
}

type Model { script: Script, abandoned: Script? = none, now: Int, uses: Int = 0 }

fn Model.is_past(self) -> Bool { @now < @script.end or @uses < @script.uses.size }

fn Model.try_again(edit self) {
  if @is_past() { @abandoned = @script }
  @script.uses.truncate(@uses)
  @script.end = @now
}

type Step =
  | play(u8)
  | back(u8)
  | now
  | try_again
  | warm(u8)
  | snow(u8)
  | ladder(u8)
  | idle_tap
  | order(Order)

type Steps = List<Step> where it.size <= 14

fn Model.take_step(edit self, step: Step, edit book: Logbook) {
  // A bridge that somebody is about to step on, where a tool soon makes a difference.
  trip = book.shown.trip
  ahead =
    trip.parties.map(team => team.touched_cell()).filter(cell => not trip.glacier.is_firm(cell))
  places = ahead.map(cell => grid.center(cell)).filter(place => {
    ladders.effect_at(place, trip.glacier, trip.seen) != :nothing
  }) + [good_site]

  match step {
    :play(beats) => {
      book.advance(F32(beats % 100) / F32(beats_per_second))
      @now += beats % 100
      (@uses, @script.end) = (max(@uses, @script.uses_before(@now)), max(@script.end, @now))
    }
    :back(seconds) => {
      book.go_to(book.second() - seconds % 4)
      @now = max(@now / beats_per_second - seconds % 4, 0) * beats_per_second
      @uses = @script.uses_before(@now)
    }
    :now => {
      book.go_to_present()
      (@now, @uses) = (@script.end, @script.uses.size)
    }
    :try_again => {
      book.try_again()
      @try_again()
    }
    :warm(k) => @use_tool(:warm(places[k % places.size], 0.8), edit book)
    :snow(k) => @use_tool(:snow(places[k % places.size], 0.8), edit book)
    :ladder(k) => @use_tool(:ladder(places[k % places.size]), edit book)
    :idle_tap => book.use_tool(:ladder(bare_snow))
    :order(given) if given == @standing_order() => book.use_tool(:order(given))
    :order(given) => @use_tool(:order(given), edit book)
  }
}

fn Model.standing_order(self) -> Order {
  for (_, deed) in reverse @script.uses[..@uses] {
    if deed is :order(given) { return given }
  }

  :usual
}

fn Model.use_tool(edit self, deed: Deed, edit book: Logbook) {
  book.use_tool(deed)
  @try_again()
  @script.uses.push((@now, deed))
  @uses += 1
}

test "whatever the viewer does, the world is that of a fresh run with this try's uses" (
  steps: Steps,
) {
  set_time_limit(5m)

  // It begins just before a copy of the world is saved.
  start = 9 * beats_per_second
  var book = opened_at(9), model = Model { script: Script { end: start }, now: start }
  for step in steps {
    model.take_step(step, edit book)
    expect book.is_past() == model.is_past()
  }

  expect are_same(book.shown, model.script.run(model.now, model.uses))
  expect book.comparison() == model.abandoned.map(earlier => {
    second = min(model.now, earlier.end) / beats_per_second
    (this, that) = (model.script.tally_at(second), earlier.tally_at(second))
    falls = this.hauling_out + this.rescued - that.hauling_out - that.rescued
    Comparison { second, delivered: this.delivered - that.delivered, falls }
  })
}
