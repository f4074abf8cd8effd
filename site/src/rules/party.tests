import random
import ./fixtures { Scene, cell, ice_with_bridges, ice_with_crack }
import ./navigator { Temperament }
import ./surface { Ladder }
import ./watching { Watch }

const to_dome = chart.Route { goal: :dome_camp }
const crossing = cell(160, 55)

// The party is bound east along row 55. A crack lies across its way, at `crossing`.
fn Scene.at_crack(temperament: Temperament, thickness: u16, has_track: Bool) -> Scene {
  var seen = Surface.new()

  // Holes on both sides keep the party to the one row.
  for column in 150..170 {
    seen.show_hole(cell(column, 54), true)
    seen.show_hole(cell(column, 56), true)
    if has_track { seen.leave_track(cell(column, 55)) }
  }

  team = Party.new(cell(157, 55), 0, Navigator.new(temperament, to_dome, 1))
  Scene.new(team, ice_with_crack(160, 50, 60, thickness), seen)
}

// Returns the number of ticks that it took, or none if a minute went by.
fn Scene.run_until(edit self, is_done: fn(Party) -> Bool) -> ignorable Int? {
  for ticks in 0..600 {
    if is_done(@team) { return ticks }
    @seen.tick()
    @take_turn()
  }

  none
}

// The party finds the crossing too weak, and then a hole opens behind it.
fn Scene.closed_in() -> Scene {
  var scene = Scene.at_crack(:bold, 500, false)
  scene.run_until(team => team.doubts.has(crossing))
  scene.seen.show_hole(crossing - 2, true)
  scene
}

fn is_across(team: Party) -> Bool { team.at == crossing + 1 }

test "fresh snow is probed at every step, and a recent track isn't" {
  var fresh = Scene.at_crack(:steady, 9000, false), tracked = Scene.at_crack(:steady, 9000, true)
  expect tracked.run_until(is_across) == 1 + 4 * 4
  expect fresh.run_until(is_across) == 1 + 4 * (4 + probing_ticks)
  expect tracked.glacier.thickness(crossing) == 9000 - 70
}

test "a party that probes a weak bridge flags it, and stays off it" {
  var scene = Scene.at_crack(:bold, ice.sound - 1, false)
  expect scene.run_until(team => team.at == crossing) is none
  expect scene.team.doubts.has(crossing)
  expect scene.seen.flags.get(crossing)?.kind == :wand
}

test "weak snow stays flagged after a probe, though an old flag there was all but buried" {
  var scene = Scene.at_crack(:bold, 500, false)
  kind = each(surface.FlagKind.all)
  scene.seen.plant(kind, crossing, crossing - 1)
  scene.seen.bury(crossing, 800)
  scene.run_until(team => team.doubts.has(crossing))
  for _ in 1..surface.flag_life { scene.seen.tick() }
  expect scene.seen.flags.get(crossing)?.kind == kind
}

test "a party believes its own probe over another's footprints, until new snow proves sound" {
  var scene = Scene { ..Scene.closed_in(), order: each(Order.all) }
  scene.seen.pull_flag(crossing)
  scene.seen.leave_track(crossing)
  expect scene.run_until(team => team.at == crossing) is none
  scene.glacier.add_snow(5, 5000)
  expect scene.run_until(is_across) is not none
}

test "a ladder takes a party over a weak bridge, unless it's lifted in mid stride" {
  var scene = Scene.closed_in()
  ladder = Ladder { west: crossing - 1, east: crossing + 1 }
  scene.seen.lay(ladder)
  expect scene.run_until(team => team.task == :stepping(crossing)) is not none
  scene.seen.lift(ladder)
  expect scene.run_until(team => team.at == crossing) is none
  scene.seen.lay(ladder)
  expect scene.run_until(is_across) is not none
  expect scene.glacier.thickness(crossing) == 500
}

test "a party that trusts a track over a worn bridge falls, is hauled out, and plants a warning" {
  var scene = Scene.at_crack(:bold, 50, true)
  expect scene.run_until(team => team.is_hauling()) is not none
  expect scene.team.at == crossing and scene.glacier.is_open(crossing)
  expect scene.run_until(team => not team.is_hauling()) == hauling_ticks
  expect scene.team.at == crossing - 1
  expect scene.seen.flags.get(crossing)?.kind == :warning
}

// ## Orders

// Whether a party's first choice is to probe, where the track ahead is this many ticks old.
fn probes_first(temperament: Temperament, order: Order, track_age: Int) -> Bool {
  var scene = Scene { ..Scene.at_crack(temperament, 9000, true), order }
  scene.seen.bury(crossing - 2, track_age - 1)
  scene.run_until(team => team.touched_cell() == crossing - 2)
  scene.team.task == :probing(crossing - 2)
}

test "under Careful every party probes as a wary one does, and under Hurry as a bold one" {
  temperament = each(Temperament.all)
  for (order, like, oldest) in [(Order.careful, Temperament.wary, 50), (:hurry, :bold, 495)] {
    for age in [1, 50, 51, 100, 200, 201, 250, 251, 495, 496, 900] {
      expect probes_first(temperament, order, age) == (age > oldest)
      expect probes_first(like, :usual, age) == (age > oldest)
    }
  }
}

test "under every order, untracked and flagged snow is probed, at the usual speed" {
  (temperament, order) = (each(Temperament.all), each(Order.all))
  var fresh = Scene { ..Scene.at_crack(temperament, 9000, false), order }
  var tracked = Scene { ..Scene.at_crack(temperament, 9000, true), order }
  var flagged = copy tracked
  flagged.seen.plant(each(surface.FlagKind.all), crossing, crossing - 1)
  expect tracked.run_until(is_across) == 1 + 4 * 4
  expect fresh.run_until(is_across) == 1 + 4 * (4 + probing_ticks)
  expect flagged.run_until(is_across) == 1 + 4 * 4 + probing_ticks
}

test "under every order, ladders and the snow in camp need no probe" {
  (temperament, order) = (each(Temperament.all), each(Order.all))
  var scene = Scene { ..Scene.at_crack(temperament, 9000, false), order }
  scene.seen.lay(Ladder { west: crossing - 2, east: crossing + 1 })
  expect scene.run_until(is_across) == 1 + 4 * 4

  scene.team.at = to_dome.goal.cell() - 3
  scene.team.task = :waiting
  scene.run_until(team => team.has_arrived() or team.task is :probing(_))
  expect scene.team.has_arrived()
}

test "an order counts from the next choice of step, so a probe or a step is finished as usual" {
  var scene = Scene { ..Scene.at_crack(:steady, 9000, true), order: :careful }
  for column in 150..170 { scene.seen.bury(cell(column, 55), 100) }
  expect scene.run_until(team => team.task == :probing(crossing - 2)) == 1
  scene.order = :hurry
  expect scene.run_until(team => team.task == :stepping(crossing - 2)) == probing_ticks
  expect scene.run_until(team => team.task == :stepping(crossing - 1)) == 4
  scene.order = :careful
  expect scene.run_until(team => team.task == :probing(crossing)) == 4
}

// ## Turning back

test "a party that's closed in waits and probes again, but only until a way opens" {
  var scene = Scene.closed_in()
  for _ in 0..3 {
    expect scene.run_until(team => team.task == :waiting) is not none
    expect scene.run_until(team => team.task == :probing(crossing)) == 8
  }

  scene.seen.show_hole(crossing - 2, false)
  expect scene.run_until(team => team.task != :probing(crossing)) == 1
  expect scene.run_until(team => team.at == crossing - 2) is not none
}

test "a party with room to move but no way out keeps trying, and crosses once the snow is sound" {
  var scene = Scene.at_crack(Temperament.all[each(0..4)], 500, false)
  scene.seen.show_hole(crossing - 4, true)
  expect scene.run_until(team => team.at == crossing) is none
  expect scene.team.doubts.has(crossing)
  scene.glacier.add_snow(5, 5000)
  expect scene.run_until(is_across) is not none
}

// Ridge Camp lies to the south-east of this.
const stand = cell(160, 62)
const to_ridge = chart.Route { goal: :ridge_camp }

fn Scene.among(weak: [Cell], holes: [Cell], temperament: Temperament, seed: u32) -> Scene {
  var seen = Surface.new()
  for hole in holes { seen.show_hole(hole, true) }
  team = Party.new(stand, 0, Navigator.new(temperament, to_ridge, seed))
  Scene.new(team, ice_with_bridges(weak, 500), seen)
}

// Returns whether the party reached its camp within five minutes. Only a party that's closed in may
// repeat a probe, or stay put for a minute.
fn Scene.travel(edit self, redraws_chart: Bool) -> Bool {
  var watch = Watch.new(@team)
  for ticks in 1..3000 {
    @seen.tick()
    if redraws_chart and ticks % 60 == 0 { @way = Chart.new(@seen, to_ridge) }
    @take_turn()
    watch.follow(@team, @seen)
    expect watch.repeats == 0 and watch.ticks_here < 600
    expect @glacier.is_firm(@team.at) and not @seen.is_blocked(@team.at)
    if @team.has_arrived() { return true }
  }

  false
}

test "a party whose every way forward is weak or open goes back and round" {
  weak = [cell(159, 63), cell(160, 63), cell(161, 63)]
  holes = List.filled_by(each(1, 12), k => cell(161, 62 - k))
  var scene = Scene.among(weak, holes, Temperament.all[each(0..4)], 1)
  expect scene.travel(each(false, true))
}

test "a party goes round the end of a long weak crack" {
  weak = List.filled_by(41, k => cell(161, 50 + k))
  var scene = Scene.among(weak, [], Temperament.all[each(0..4)], 1)
  expect scene.travel(each(false, true))
}

test "a party whose track gives out in the middle of a wide, weak bridge is rescued" {
  weak = List.filled_by(3 * 21, k => cell(161 + k % 3, 52 + k / 3))
  var scene = Scene.among(weak, [], :bold, 1)
  for k in 1..=2 { scene.seen.leave_track(stand + k) }
  scene.way = Chart.new(scene.seen, to_ridge)
  expect scene.run_until(team => team.at == stand + 2) is not none
  scene.seen.bury(stand + 1, surface.track_life)
  expect scene.run_until(team => team.doubts.size == 8) is not none
  expect scene.run_until(team => team.at == stand) == hauling_ticks
  expect scene.seen.flags.get(stand + 2)?.kind == :warning
}

type Hazard = firm | weak | open
type Patch = [Hazard; 49]

// Whether firm ice leads from the middle of a patch to its edge.
fn has_firm_way_out(patch: Patch) -> Bool {
  var reached: List<Int> = [24], done = 0
  while done < reached.size {
    (column, row) = (reached[done] % 7, reached[done] / 7)
    if column is 0 | 6 or row is 0 | 6 { return true }
    for bearing in grid.bearings {
      next = (row + bearing.south) * 7 + column + bearing.east
      if patch[next] == :firm and not reached.has(next) { reached.push(next) }
    }

    done += 1
  }

  false
}

test "whatever lies round a party, it reaches its camp just if firm ice leads there" (
  layout: u32,
  temperament: Temperament,
  redraws_chart: Bool,
  order: Order,
) {
  set_time_limit(5m)

  var rng = random.new(layout), patch: Patch = [:firm; 49]
  var weak = List<Cell>(), holes = List<Cell>()
  for k, near in grid.around(stand, 3) {
    if near == stand { continue }
    patch[k] = Hazard.all[[0, 0, 1, 1, 1, 2, 2][rng.below(7)]]
    if patch[k] == :weak { weak.push(near) }
    if patch[k] == :open { holes.push(near) }
  }

  var scene = Scene { ..Scene.among(weak, holes, temperament, layout), order }
  expect scene.travel(redraws_chart) == has_firm_way_out(patch)
}

type Bridging = sound | weak | open
type Width = Int where 1 <= it <= 5

// The crack is east of `stand`, and its seven rows each have one bridge, as real ones do.
test "wherever a party stands on a crack, it's on firm ice within two minutes" (
  rows: [Bridging; 7],
  width: Width,
  column: u8,
  has_tracks: Bool,
  temperament: Temperament,
  seed: u32,
  order: Order,
) {
  cells = List.filled_by(7 * width, k => cell(161 + k % width, 59 + k / width))
  var scene = Scene { ..Scene.among(cells, [], temperament, seed), order }
  for k, near in cells {
    if has_tracks { scene.seen.leave_track(near) }
    if rows[k / width] == :sound { scene.glacier.add_snow(k, 5000) }
    if rows[k / width] == :open {
      scene.glacier.tread(near, 500)
      scene.seen.show_hole(near, true)
    }
  }

  scene.way = Chart.new(scene.seen, to_ridge)
  scene.team.at = stand + 1 + column % width
  for _ in 0..2 { scene.run_until(team => team.at == team.anchor) }
  expect scene.glacier.is_firm(scene.team.at)
}
