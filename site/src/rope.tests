import ./looking { twin }
import ./picture/crevasses { Blue }
import ./picture/ladders as planks { Plank }
import ./rules/fixtures { cell }
import ./rules/surface { Ladder }
import ./tally { Tally }
import ./world { World }

test "climbers keep up with their party, and follow each other a rope's length apart" {
  set_time_limit(2m)

  var shown = World.new(1)
  for _ in 0..400 {
    shown.advance(0.1)
    for k, team in shown.trip.parties {
      if team.task is not :probing(_) or team.ticks_left > 0 { continue }
      line = shown.ropes[k]
      expect (line.place(0, 1.0) - grid.center(team.at)).length() < 0.8
      for climber in 1..rope_size {
        expect (line.place(climber, 1.0) - line.place(climber - 1, 1.0)).length() < spacing * 1.5
      }
    }
  }
}

// ## Open holes

fn World.place_of(self, party: Int, climber: Int) -> Vec2 { @ropes[party].place(climber, @unspent) }

fn World.has_fallen(self, party: Int) -> Bool {
  @trip.parties[party].is_hauling() and @trip.glacier.is_open(@trip.parties[party].at)
}

fn is_between_rails(ladder: Ladder, place: Vec2) -> Bool {
  plank = Plank.of(ladder, 1.0)
  offset = (place - plank.center).abs()
  offset.x < plank.half_length and offset.y < 0.4
}

// The party and position of each climber who is drawn over the blue with no ladder, and hasn't
// fallen.
fn World.on_air(self) -> List<(Int, Int)> {
  blue = Blue.of(@trip.glacier)
  var found = List<(Int, Int)>()
  for k in 0..@ropes.size {
    for climber in 0..rope_size {
      place = @place_of(k, climber)
      if not blue.covers(place) or (climber == 0 and @has_fallen(k)) { continue }
      if not @trip.seen.ladders.any(ladder => is_between_rails(ladder, place)) {
        found.push((k, climber))
      }
    }
  }

  found
}

fn World.on_air_near(self, place: Vec2) -> List<(Int, Int)> {
  @on_air().filter(((k, climber)) => (@place_of(k, climber) - place).length() < 8.0)
}

fn World.counts(self) -> [Int; 5] {
  counts = Tally.of(@trip)
  [counts.waiting, counts.carried, counts.delivered, counts.on_the_rope, counts.rescued]
}

// Each climber is within a rope's length and a half of the one ahead, and none is on top of
// another.
fn World.is_in_file(self, party: Int) -> Bool {
  for climber in 1..rope_size {
    for ahead in 0..climber {
      gap = (@place_of(party, climber) - @place_of(party, ahead)).length()
      if gap < 0.35 or (ahead == climber - 1 and gap > spacing * 1.5) { return false }
    }
  }

  true
}

test "followers whose bridge has dropped stand on their leader's edge, and stay off the hole" {
  set_time_limit(3m)

  var shown = twin(263)
  expect shown.counts() == [1336, 1360, 2344, 4, 112]
  (hole, k) = (vec2(97.5, 64.5), 318)
  expect shown.trip.parties[k].at == cell(98, 64) and shown.trip.glacier.is_open(cell(97, 64))
  for _ in 0..20 {
    expect shown.on_air_near(hole) == [] and shown.is_in_file(k)
    for climber in 1..rope_size { expect shown.place_of(k, climber).x > 97.8 }
    expect not shown.trip.parties[k].is_hauling()
    shown.advance(0.1)
  }
}

test "nobody is over a bridge that dropped a second and a half ago" {
  set_time_limit(3m)

  shown = twin(412)
  expect shown.counts() == [1592, 1188, 3700, 4, 199]
  expect shown.on_air_near(vec2(96.5, 33.5)) == []
}

// After a minute, glacier 1 has an open hole here that's three cells wide.
const wide_hole = vec2(46.5, 50.5)

const over_wide_hole = Ladder { west: cell(44, 50), east: cell(48, 50) }

// Lays a ladder there, and runs until some party is ready. Returns the world and that party.
fn when_crossing(is_ready: fn(Party, Rope) -> Bool) -> (World, Int) {
  var shown = twin(60)
  shown.move_ladder(wide_hole)
  expect shown.trip.seen.ladders == [over_wide_hole]
  for _ in 0..600 {
    shown.advance(0.1)
    for k, team in shown.trip.parties {
      if is_ready(team, shown.ropes[k]) { return (copy shown, k) }
    }
  }

  panic("nobody came")
}

test "followers whose ladder is lifted join their leader in half a second, and that's no rescue" {
  set_time_limit(3m)

  (end, onward) = each((over_wide_hole.east, F32(1.0)), (over_wide_hole.west, F32(-1.0)))
  var (shown, k) = when_crossing(
    (team, line) => team.at == end and (line.place(3, 1.0) - grid.center(end)).x * onward < -2.0
  )
  flags = shown.trip.seen.flags.filter((_, flag) => flag.lip == end)
  shown.move_ladder(wide_hole)
  expect shown.on_air().count(((party, climber)) => party == k and climber > 0) >= 2
  shown.advance(0.5)
  for _ in 0..10 {
    expect not shown.on_air().any(((party, _)) => party == k)
    for climber in 0..rope_size {
      expect (shown.place_of(k, climber) - wide_hole).x * onward > 1.0
    }

    expect not shown.trip.parties[k].is_hauling()
    shown.advance(0.1)
  }

  expect shown.trip.seen.flags.filter((_, flag) => flag.lip == end) == flags
}

test "a leader whose ladder is lifted falls, and is hauled out by followers who are off the hole" {
  set_time_limit(3m)

  var (shown, k) = when_crossing(
    (team, _) => team.at == over_wide_hole.east - 1
      and team.anchor == over_wide_hole.west
      and team.ticks_left > 1
  )
  shown.move_ladder(wide_hole)
  shown.advance(0.5)
  for _ in 0..86 {
    expect shown.has_fallen(k) and not shown.on_air().any(((party, _)) => party == k)
    for climber in 1..rope_size { expect shown.place_of(k, climber).x < wide_hole.x - 1.0 }
    shown.advance(0.1)
  }

  expect shown.trip.parties[k].at == over_wide_hole.west
  expect shown.trip.seen.flags.get(over_wide_hole.east - 1)?.kind == :warning
}
