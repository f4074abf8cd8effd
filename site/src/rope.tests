import random
import ./picture/crevasses { Blue }
import ./picture/ladders as planks { Plank }
import ./rules/fixtures { cell }
import ./rules/navigator { Order }
import ./rules/surface { Ladder }
import ./twins { counts_of, twin }
import ./world { World }

test "climbers keep up with their party, and follow each other a rope's length apart" {
  set_time_limit(2m)

  var shown = World.new(1)
  for _ in 0..400 {
    shown.advance(0.1)
    for k, team in shown.trip.parties {
      if team.task is not :probing(_) or team.ticks_left > 0 { continue }
      line = shown.ropes[k]
      expect (line.place(0, 1.0) - grid.center(team.at)).length() < 0.8
      for climber in 1..rope_size {
        expect (line.place(climber, 1.0) - line.place(climber - 1, 1.0)).length() < spacing * 1.5
      }
    }
  }
}

// ## Open holes

fn World.place_of(self, party: Int, climber: Int) -> Vec2 { @ropes[party].place(climber, @unspent) }

fn World.has_fallen(self, party: Int) -> Bool {
  @trip.parties[party].is_hauling() and @trip.glacier.is_open(@trip.parties[party].at)
}

fn is_between_rails(ladder: Ladder, place: Vec2) -> Bool {
  plank = Plank.of(ladder, 1.0)
  offset = (place - plank.center).abs()
  offset.x < plank.half_length and offset.y < 0.4
}

fn World.is_bare(self, place: Vec2, blue: Blue) -> Bool {
  blue.covers(place) and not @trip.seen.ladders.any(ladder => is_between_rails(ladder, place))
}

// The party and position of each climber who is drawn over the blue with no ladder, and hasn't
// fallen.
fn World.on_air(self) -> List<(Int, Int)> {
  blue = Blue.of(@trip.glacier)
  var found = List<(Int, Int)>()
  for k in 0..@ropes.size {
    for climber in 0..rope_size {
      if climber == 0 and @has_fallen(k) { continue }
      if @is_bare(@place_of(k, climber), blue) { found.push((k, climber)) }
    }
  }

  found
}

fn World.on_air_near(self, place: Vec2) -> List<(Int, Int)> {
  @on_air().filter(((k, climber)) => (@place_of(k, climber) - place).length() < 8.0)
}

// Whether a climber is east of the crack that runs through `hole`, in the climber's own row.
fn World.is_east_of_crack(self, party: Int, climber: Int, hole: Vec2) -> Bool {
  place = @place_of(party, climber)
  span =
    @trip.glacier.spans.min_by(it => (it.middle() - vec2(hole.x, place.y)).length().ordered_bits())
  place.x > (span else panic("there are no cracks")).middle().x
}

// Each climber is within a rope's length and a half of the one ahead, and none is on top of
// another.
fn World.is_in_file(self, party: Int) -> Bool {
  for climber in 1..rope_size {
    for ahead in 0..climber {
      gap = (@place_of(party, climber) - @place_of(party, ahead)).length()
      if gap < 0.35 or (ahead == climber - 1 and gap > spacing * 1.5) { return false }
    }
  }

  true
}

test "followers whose bridge has dropped stand on their leader's edge, and stay off the hole" {
  set_time_limit(3m)

  var shown = twin(263)
  expect counts_of(shown) == [1336, 1360, 2344, 4, 112]
  (hole, k) = (vec2(97.5, 64.5), 318)
  expect shown.trip.parties[k].at == cell(98, 64) and shown.trip.glacier.is_open(cell(97, 64))
  for _ in 0..20 {
    expect shown.on_air_near(hole) == [] and shown.is_in_file(k)
    for climber in 1..rope_size { expect shown.is_east_of_crack(k, climber, hole) }
    expect not shown.trip.parties[k].is_hauling()
    shown.advance(0.1)
  }
}

test "nobody is over a bridge that dropped a second and a half ago" {
  set_time_limit(3m)

  shown = twin(412)
  expect counts_of(shown) == [1592, 1188, 3700, 4, 199]
  expect shown.on_air_near(vec2(96.5, 33.5)) == []
}

// After a minute, glacier 1 has an open hole here that's three cells wide.
const wide_hole = vec2(46.5, 50.5)

const over_wide_hole = Ladder { west: cell(44, 50), east: cell(48, 50) }

// Lays a ladder there, and runs until some party is ready. Returns the world and that party.
fn when_crossing(is_ready: fn(Party, Rope) -> Bool) -> (World, Int) {
  var shown = twin(60)
  shown.move_ladder(wide_hole)
  expect shown.trip.seen.ladders == [over_wide_hole]
  for _ in 0..600 {
    shown.advance(0.1)
    for k, team in shown.trip.parties {
      if is_ready(team, shown.ropes[k]) { return (copy shown, k) }
    }
  }

  panic("nobody came")
}

test "followers whose ladder is lifted join their leader in half a second, and that's no rescue" {
  set_time_limit(3m)

  (end, onward) = each((over_wide_hole.east, F32(1.0)), (over_wide_hole.west, F32(-1.0)))
  var (shown, k) = when_crossing(
    (team, line) => team.at == end and (line.place(3, 1.0) - grid.center(end)).x * onward < -2.0
  )
  flags = shown.trip.seen.flags.filter((_, flag) => flag.lip == end)
  shown.move_ladder(wide_hole)
  expect shown.on_air().count(((party, climber)) => party == k and climber > 0) >= 2
  shown.advance(0.5)
  for _ in 0..10 {
    expect not shown.on_air().any(((party, _)) => party == k)
    for climber in 0..rope_size {
      expect shown.is_east_of_crack(k, climber, wide_hole) == (onward > 0.0)
    }

    expect not shown.trip.parties[k].is_hauling()
    shown.advance(0.1)
  }

  expect shown.trip.seen.flags.filter((_, flag) => flag.lip == end) == flags
}

test "a leader whose ladder is lifted falls, and is hauled out by followers who are off the hole" {
  set_time_limit(3m)

  var (shown, k) = when_crossing(
    (team, _) => team.at == over_wide_hole.east - 1
      and team.anchor == over_wide_hole.west
      and team.ticks_left > 1
  )
  shown.move_ladder(wide_hole)
  shown.advance(0.5)
  for _ in 0..86 {
    expect shown.has_fallen(k) and not shown.on_air().any(((party, _)) => party == k)
    for climber in 1..rope_size { expect shown.place_of(k, climber).x < wide_hole.x - 1.0 }
    shown.advance(0.1)
  }

  expect shown.trip.parties[k].at == over_wide_hole.west
  expect shown.trip.seen.flags.get(over_wide_hole.east - 1)?.kind == :warning
}

// The party and position of each follower who has blue between it and the one ahead, unless that's
// a leader who is being hauled out.
fn World.cut_off(self) -> List<(Int, Int)> {
  blue = Blue.of(@trip.glacier)
  var found = List<(Int, Int)>()
  for k, team in @trip.parties {
    for climber in 1..rope_size {
      if climber == 1 and team.is_hauling() { continue }
      if @is_bare(@place_of(k, climber).mix(@place_of(k, climber - 1), 0.5), blue) {
        found.push((k, climber))
      }
    }
  }

  found
}

// How many ticks in a row each of some climbers has been seen in a plight.
type Spells { ticks: Map<(Int, Int), Int> = Map() }

// Returns those whose spell has reached the limit.
fn Spells.count(edit self, climbers: [(Int, Int)], limit: Int) -> List<(Int, Int)> {
  @ticks = Map.of(climbers, who => (who, (@ticks.get(who) else 0) + 1))
  @ticks.filter((_, spell) => spell >= limit).keys()
}

type Watch { shown: World, on_air: Spells = Spells {}, cut_off: Spells = Spells {} }

// Four ticks' worth of sightings can't span half a second. Nobody jumps, either: in a tick, which
// is six frames, nobody covers a cell and a half. Both are a little stricter than README.md, for a
// climber whose footing gives way twice within four ticks. A long search finds that every few hours
// of meddling.
fn Watch.run(edit self, ticks: Int) {
  for _ in 0..ticks {
    @shown.advance(0.1)
    expect @on_air.count(@shown.on_air(), 5) == []
    expect @cut_off.count(@shown.cut_off(), 10) == []
    for line in @shown.ropes {
      for climber in 0..rope_size { expect line.speed(climber) < 1.5 }
    }
  }
}

test "in ten minutes left alone nobody is on air for half a second, and there are 279 falls" {
  set_time_limit(10m)

  var watch = Watch { shown: World.new(1) }
  watch.run(6000)
  expect watch.shown.trip.falls == 279
}

// The viewer goes for whoever is over a crack, since that's where a tool does the most.
fn meddle(edit shown: World, edit rng: random.Rng) {
  crossing = shown.trip.parties.filter(team => not shown.trip.glacier.is_firm(team.at))
  if rng.choice(crossing) is some(team) {
    place = grid.center(team.at)
    match rng.below(8) {
      0 => shown.snow(place, 1.0)
      1..=3 => shown.warm(place, 1.0)
      else => shown.move_ladder(place)
    }
  }

  // Now and then a ladder goes over a hole, where parties will make for it.
  open = shown.trip.glacier.spans.filter(span => shown.trip.glacier.is_open(span.west))
  if rng.below(4) == 0 and rng.choice(open) is some(hole) { shown.move_ladder(hole.middle()) }
}

fn watch_meddling(seed: Int, seconds: Int) {
  var watch = Watch { shown: World.new(seed) }, rng = random.new(seed)
  for _ in 0..seconds {
    meddle(edit watch.shown, edit rng)
    watch.run(10)
  }
}

test "on any glacier, and whatever the viewer does, nobody is on air for half a second" (
  seed: u16,
) {
  set_time_limit(10m)

  watch_meddling(seed, 60)
}

test "in ten minutes of warming slopes and moving ladders, nobody is on air for half a second" {
  set_time_limit(10m)

  watch_meddling(1, 600)
}

test "in five minutes of meddling under changing orders, nobody is on air for half a second" {
  set_time_limit(10m)

  seed = each(1, 2, 3)
  var watch = Watch { shown: World.new(seed) }, rng = random.new(seed)
  for second in 0..300 {
    if second % 20 == 0 { watch.shown.give_order(Order.all[(second / 20 + seed) % 3]) }
    meddle(edit watch.shown, edit rng)
    watch.run(10)
  }
}

// That happens to party 211 in the 24th second.
test "a leader whose ladder goes just as it lands on it, over a corner of the hole, gets back" {
  watch_meddling(93, 30)
}

// Party 260's anchor is 18 rows away, and its haul ends in the 58th second.
test "a leader who is still far down the crack as its haul ends walks the rest, along the edge" {
  set_time_limit(3m)

  watch_meddling(117, 62)
}

// Someone who has just cut a corner of the blue has the least time to spare.
test "whichever tick ladders over holes are lifted at, nobody is on air for half a second" {
  set_time_limit(10m)

  var watch = Watch { shown: World.new(each(0..8)) }
  watch.shown.advance(40.0)
  trip = copy watch.shown.trip
  open = trip.glacier.spans.filter(span => trip.glacier.is_open(span.west))
  by_traffic =
    open.sorted_by(span => -grid.around(span.west, 5).sum(near => trip.seen.freshness(near)))
  for span in by_traffic {
    laid = watch.shown.trip.seen.ladders
    is_apart = laid.all(ladder => (grid.center(ladder.west) - span.middle()).length() > 8.0)
    if laid.size < 6 and is_apart { watch.shown.move_ladder(span.middle()) }
  }

  for _ in 0..400 {
    watch.run(1)
    if watch.on_air.ticks.is_empty() { continue }
    var lifted = copy watch
    for ladder in watch.shown.trip.seen.ladders {
      lifted.shown.move_ladder(grid.center(ladder.west))
    }

    lifted.run(10)
  }
}
