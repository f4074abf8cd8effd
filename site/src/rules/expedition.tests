import ./fixtures { cell, ice_with_crack }
import ./grid
import ./watching { Watch }

// Returns the longest that any party went without reaching a camp, in seconds.
fn Expedition.run(edit self, seconds: Int) -> ignorable Int {
  var left_camp_at = List.filled(party_count, @seen.now), longest = 0
  for _ in 0..seconds * ticks_per_second {
    @tick()
    for k, team in @parties {
      if team.task == :resting { left_camp_at[k] = @seen.now }
      longest = max(longest, @seen.now - left_camp_at[k])
    }
  }

  longest / ticks_per_second
}

test "parties keep crossing, falling and being rescued, and none gets stuck" {
  set_time_limit(3m)

  var trip = Expedition.new(each(1, 2))
  expect trip.run(480) < 400
  expect trip.books.delivered.sum() > 1200
  expect trip.rescues > 50
  expect trip.carried()
    == trip.books.supplied - trip.books.waiting.sum() - trip.books.delivered.sum()

  // What's seen of the holes is true.
  for cell in 0..grid.cell_count {
    if trip.seen.ground[cell] == :rock { continue }
    expect trip.seen.is_blocked(cell) == trip.glacier.is_open(cell)
  }
}

// Returns the packs that were delivered.
fn watch_twenty_minutes(seed: Int, order: Order) -> Int {
  var trip = Expedition.new(seed)
  trip.order = order
  var watches = trip.parties.map(Watch.new)
  for _ in 0..20 * 60 * ticks_per_second {
    trip.tick()
    for k, team in trip.parties {
      edit watch = watches[k]
      watch.follow(team, trip.seen)
      expect watch.ticks_here < 60 * ticks_per_second
      expect watch.ticks_away < 10 * 60 * ticks_per_second
    }
  }

  expect watches.all(watch => watch.repeats == 0)
  trip.books.delivered.sum()
}

test "in twenty minutes no party is held up for one, or away from the camps for ten" {
  set_time_limit(10m)

  expect watch_twenty_minutes(each(0..8), :usual) >= 9000
}

test "nor is any held up under Careful or Hurry, and the packs still get through" {
  set_time_limit(10m)

  (order, fewest_packs) = each((Order.careful, 7000), (Order.hurry, 9000))
  expect watch_twenty_minutes(each(1, 2, 6), order) >= fewest_packs
}

test "the tracks form several strands, and most parties are following one" {
  set_time_limit(3m)

  var trip = Expedition.new(1)
  trip.run(200)
  for column in [50, 96, 140] {
    is_tracked =
      List.filled_by(grid.rows, row => trip.seen.freshness(row * grid.columns + column) > 50)
    expect List
        .filled_by(grid.rows - 1, row => is_tracked[row + 1] and not is_tracked[row])
        .count(starts => starts)
      >= 4
  }

  probing = trip.parties.count(team => team.task is :probing(_))
  expect 10 < probing < trip.parties.count(team => team.task is :stepping(_)) / 2
}

test "the route bends to a ladder over a long hole, and whoever's on it when it's lifted is saved" {
  set_time_limit(3m)

  var trip = Expedition.new(1)
  trip.run(60)
  place = middle_of_longest_hole(trip.glacier)
  trip.move_ladder(place)
  var crossers = Set<Int>(), on_ladder: Int? = none
  while crossers.size < 15 or on_ladder is none {
    expect trip.seen.now < 150 * ticks_per_second
    trip.tick()
    on_ladder = trip.parties.find_where(
      team => trip.glacier.is_open(team.at) and trip.seen.has_ladder(team.at)
    )
    if on_ladder is some(k) { crossers.add(k) }
  }

  unlucky = on_ladder else panic("the loop waits for one")
  load = trip.parties[unlucky].load
  trip.move_ladder(place)
  trip.run(1)
  expect trip.parties[unlucky].is_hauling()
  trip.run(9)
  expect not trip.parties[unlucky].is_hauling() and trip.parties[unlucky].load == load
}

test "a track under a ladder goes on ageing while parties cross on it" {
  set_time_limit(3m)

  var trip = Expedition.new(1), crossers = Set<Int>()
  trip.run(62)
  bridge = cell(90, 27)
  expect not trip.glacier.is_firm(bridge) and trip.seen.track_age(bridge) == 10 * ticks_per_second
  trip.move_ladder(grid.center(bridge))
  for _ in 0..20 * ticks_per_second {
    trip.tick()
    if trip.parties.find_where(team => team.at == bridge) is some(k) { crossers.add(k) }
  }

  trip.move_ladder(grid.center(bridge))
  expect trip.seen.ladders == [] and crossers.size > 10
  expect trip.seen.track_age(bridge) == 30 * ticks_per_second
}

fn middle_of_longest_hole(glacier: Ice) -> Vec2 {
  var longest = 0, length = 0, middle = Vec2.zero()
  for k, bridge in glacier.bridges {
    is_central = 30.0 < glacier.spans[k].middle().y < 80.0
    length = if bridge.thickness <= 0 and is_central and glacier.are_joined(k - 1, k) {
      length + 1
    } else {
      0
    }

    if length > longest {
      (longest, middle) = (length, glacier.spans[k - length / 2].middle())
    }
  }

  middle
}

type Meddling = warm | snow | ladder
data Move { kind: Meddling, at: grid.Cell }
type Moves = List<Move> where it.size <= 6

fn Expedition.meddle(edit self, kind: Meddling, place: Vec2) {
  match kind {
    :warm => @sky.warm(place, 1.0)
    :snow => @sky.snow(place, 1.0)
    :ladder => @move_ladder(place)
  }
}

test "whatever the viewer does, every fall is over in nine seconds and nobody is on rock" (
  seed: u16,
  moves: Moves,
) {
  var trip = Expedition.new(seed)
  for move in moves {
    falls = trip.falls
    trip.meddle(move.kind, grid.center(move.at))
    trip.run(9)
    expect trip.rescues >= falls
    expect not trip.parties.any(team => trip.seen.ground[team.at] == :rock)
  }
}

test "a thaw of the whole glacier brings many falls, and the packs still get through" {
  set_time_limit(5m)

  var calm = Expedition.new(1)
  calm.run(40)
  var thawed = copy calm
  for _ in 0..12 {
    for cell in 0..grid.cell_count by 97 { thawed.meddle(:warm, grid.center(cell)) }
    thawed.run(1)
    calm.run(1)
  }

  expect thawed.falls > calm.falls + 30
  delivered = thawed.books.delivered.sum()
  expect thawed.run(480) < 470
  expect thawed.books.delivered.sum() > delivered + 2000
}

test "no party is held up or repeats a probe while the viewer thaws the glacier and moves ladders" {
  set_time_limit(5m)

  var trip = Expedition.new(each(3, 5))
  var watches = trip.parties.map(Watch.new)
  for second in 0..240 {
    if 40 <= second < 60 {
      for cell in 0..grid.cell_count by 97 { trip.meddle(:warm, grid.center(cell)) }
    }

    trip.meddle(:ladder, grid.center(trip.parties[second].at))
    for _ in 0..ticks_per_second {
      trip.tick()
      for k, team in trip.parties { watches[k].follow(team, trip.seen) }
    }

    expect watches.all(watch => watch.repeats == 0 and watch.ticks_here < 60 * ticks_per_second)
  }
}

test "snow on a busy route sends parties back to probing" {
  var trip = Expedition.new(1)
  trip.run(40)
  before = trip.parties.count(team => team.task is :probing(_))
  for _ in 0..6 {
    for row in 20..90 by 10 { trip.meddle(:snow, vec2(96.0, F32(row))) }
    trip.run(1)
  }

  expect trip.parties.count(team => team.task is :probing(_)) > before + 15
}

// The proof in ignorance.stet has conditions. This shows two different glaciers that meet them.
test "a party goes the same way whether or not a crack lies ahead, until its probe finds it" {
  team = bound_for_dome(cell(150, 55), Temperament.all[each(0..4)])
  var plain = Expedition.staged(Ice.new([]), [team])
  var cracked = Expedition.staged(ice_with_crack(160, 20, 90, 500), [team])
  while cracked.parties[0].doubts.is_empty() {
    expect plain.parties == cracked.parties and plain.seen == cracked.seen
    expect plain.charts == cracked.charts and plain.seen.now < 60 * ticks_per_second
    plain.tick()
    cracked.tick()
  }

  expect grid.column_of(cracked.parties[0].at) == 159 and plain.seen != cracked.seen
}

// ## Orders

// Waiting, carried, delivered, hauling out and rescued, once it has run on to this second.
fn Expedition.counts_at(edit self, second: Int) -> [Int; 5] {
  while @seen.now < second * ticks_per_second { @tick() }
  [@books.waiting.sum(), @carried(), @books.delivered.sum(), @falls - @rescues, @rescues]
}

fn ordered_at_100(seed: Int, order: Order) -> Expedition {
  var trip = Expedition.new(seed)
  trip.run(100)
  trip.order = order
  trip
}

test "left alone, glacier 1 has the counts that it has always had" {
  set_time_limit(3m)

  var trip = Expedition.new(1)
  expect trip.counts_at(160) == [1264, 1360, 1456, 15, 49]
  expect trip.counts_at(400)[2] == 3552 and trip.falls == 196
}

test "Careful brings fewer falls and fewer packs" {
  set_time_limit(3m)

  var trip = ordered_at_100(1, :careful), other = ordered_at_100(5, :careful)
  expect trip.counts_at(160) == [1460, 1336, 1284, 0, 36]
  expect trip.counts_at(280) == [1680, 1356, 2004, 0, 54]
  expect other.counts_at(160) == [1432, 1404, 1244, 0, 41]
}

test "Hurry brings more packs and more falls" {
  set_time_limit(3m)

  var trip = ordered_at_100(1, :hurry)
  expect trip.counts_at(160) == [1192, 1404, 1484, 15, 61]
  expect trip.counts_at(220) == [1636, 1476, 1928, 3, 112]
}

test "each order stands until the next" {
  set_time_limit(3m)

  var trip = ordered_at_100(1, :careful)
  expect trip.counts_at(130) == [1652, 1364, 1064, 0, 36]
  trip.order = :usual
  expect trip.counts_at(160) == [1368, 1352, 1360, 6, 38]
  trip.order = :hurry
  expect trip.counts_at(190) == [1488, 1456, 1616, 17, 62]
}

// The checksums are of every party at every tick, from the program as it was before it had orders.
test "with no order, five minutes go just as they did before there were any" {
  set_time_limit(3m)

  (seed, before) = each((1, 738_065), (5, 335_306), (7, 747_156))
  var trip = Expedition.new(seed), checksum = 0
  for _ in 0..300 * ticks_per_second {
    trip.tick()
    for team in trip.parties {
      state = team.at + team.touched_cell() * 7 + team.ticks_left + team.load
      checksum = (checksum * 31 + state) % 1_000_003
    }
  }

  expect checksum == before
}

// ## Tears

test "a party whose bridge is torn down by another's fall goes in at once" {
  set_time_limit(5m)

  var trip = Expedition.new(5), bystanders = 0
  for _ in 0..10 * 60 * ticks_per_second {
    before = trip.parties.map(team => (team.at, team.is_hauling()))
    trip.tick()
    for k, team in trip.parties {
      expect team.is_hauling() or not trip.glacier.is_open(team.at)
      if team.is_hauling() and before[k] == (team.at, false) { bystanders += 1 }
    }
  }

  expect bystanders > 50
}

// An expedition on other ice, with these parties out and the rest asleep at a depot.
fn Expedition.staged(take glacier: Ice, take parties: List<Party>) -> Expedition {
  var sleeper = bound_for_dome(Camp.north_depot.cell(), :bold)
  sleeper.prepare(0, copy sleeper.navigator, 100_000)
  parties.grow_by(party_count - parties.size, sleeper)
  seen = Surface.new()
  charts = List.filled_by(chart.route_count, k => Chart.new(seen, Route.numbered(k)))
  Expedition { ..Expedition.new(0), glacier, seen, parties, charts, books: Stores.new() }
}

fn bound_for_dome(at: Cell, temperament: Temperament) -> Party {
  Party.new(at, 0, Navigator.new(temperament, Route { goal: :dome_camp }, 1))
}

// One party probes a bridge, finds it sound, and begins to step onto it. Three rows away, another
// follows a track onto one that's as thin as paper. Both feet come down in the same tick.
test "a sound bridge that's torn down takes whoever is on it, but nobody steps in after" {
  (prober, follower) = each((0, 1), (1, 0))
  var pair = List.filled(2, bound_for_dome(cell(159, 55), :wary))
  pair[follower] = bound_for_dome(cell(159, 52), :bold)
  pair[follower].prepare(0, copy pair[follower].navigator, party.probing_ticks + 1)
  var glacier = ice_with_crack(160, 45, 65, 3000)
  glacier.thaw(52 - 45, 3000)
  var trip = Expedition.staged(glacier, pair)
  for column in 160..170 { trip.seen.leave_track(cell(column, 52)) }
  trip.charts.fill(Chart.new(trip.seen, Route { goal: :dome_camp }))
  for _ in 0..party.probing_ticks + 4 { trip.tick() }
  expect trip.parties[prober].task == :stepping(cell(160, 55))
  expect trip.parties[..2].all(team => team.ticks_left == 0) and trip.falls == 0

  trip.tick()
  expect trip.parties[follower].is_hauling() and trip.glacier.is_open(cell(160, 55))
  expect (trip.parties[prober].at, trip.parties[prober].is_hauling())
    == if prober < follower { (cell(160, 55), true) } else { (cell(159, 55), false) }
}

// For other tests. An Rng has no `==`, so its next number stands for it.
pub fn are_equal(one: Expedition, other: Expedition) -> Bool {
  var dice = copy one.rng, other_dice = copy other.rng
  (one.glacier, one.seen, one.parties) == (other.glacier, other.seen, other.parties)
    and (one.books, one.helicopter, one.sky) == (other.books, other.helicopter, other.sky)
    and one.order == other.order
    and (one.falls, one.rescues, one.charts) == (other.falls, other.rescues, other.charts)
    and (one.next_departures, dice.float()) == (other.next_departures, other_dice.float())
}
