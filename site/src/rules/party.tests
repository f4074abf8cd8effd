import ./fixtures { cell, ice_with_crack }
import ./navigator { Temperament }
import ./surface { Ladder }

// One party, bound east along row 55. A crack lies across its way, at `crossing`.
type Scene { team: Party, glacier: Ice, seen: Surface, way: Chart }

const to_dome = chart.Route { goal: :dome_camp }
const crossing = cell(160, 55)

fn Scene.new(temperament: Temperament, thickness: u16, has_track: Bool) -> Scene {
  var seen = Surface.new()

  // Holes on both sides keep the party to the one row.
  for column in 150..170 {
    seen.show_hole(cell(column, 54), true)
    seen.show_hole(cell(column, 56), true)
    if has_track { seen.leave_track(cell(column, 55)) }
  }

  Scene {
    team: Party.new(cell(157, 55), 0, Navigator.new(temperament, to_dome, 1)),
    glacier: ice_with_crack(160, 50, 60, thickness),
    way: Chart.new(seen, to_dome),
    seen,
  }
}

// Returns the number of ticks that it took, or none if a minute went by.
fn Scene.run_until(edit self, is_done: fn(Party) -> Bool) -> ignorable Int? {
  for ticks in 0..600 {
    if is_done(@team) { return ticks }
    @seen.tick()
    @team.tick(edit @glacier, edit @seen, @way)
  }

  none
}

fn is_across(team: Party) -> Bool { team.at == crossing + 1 }

test "fresh snow is probed at every step, and a recent track isn't" {
  var fresh = Scene.new(:steady, 9000, false), tracked = Scene.new(:steady, 9000, true)
  expect tracked.run_until(is_across) == 1 + 4 * 4
  expect fresh.run_until(is_across) == 1 + 4 * (4 + probing_ticks)
  expect tracked.glacier.thickness(crossing) == 9000 - 70
}

test "a party that probes a weak bridge flags it, and stays off it" {
  var scene = Scene.new(:bold, ice.sound - 1, false)
  expect scene.run_until(team => team.at == crossing) is none
  expect scene.team.doubts.has(crossing)
  expect scene.seen.flags.get(crossing)?.kind == :wand
}

test "a party believes its own probe over another's footprints, until new snow proves sound" {
  var scene = Scene.new(:bold, 500, false)
  scene.run_until(team => team.doubts.has(crossing))
  scene.seen.pull_flag(crossing)
  scene.seen.leave_track(crossing)
  expect scene.run_until(team => team.at == crossing) is none
  scene.glacier.add_snow(5, 5000)
  expect scene.run_until(is_across) is not none
}

test "a ladder takes a party over a weak bridge, unless it's lifted in mid stride" {
  var scene = Scene.new(:bold, 500, false)
  ladder = Ladder { west: crossing - 1, east: crossing + 1 }
  scene.run_until(team => team.doubts.has(crossing))
  scene.seen.lay(ladder)
  expect scene.run_until(team => team.task == :stepping(crossing)) is not none
  scene.seen.lift(ladder)
  expect scene.run_until(team => team.at == crossing) is none
  scene.seen.lay(ladder)
  expect scene.run_until(is_across) is not none
  expect scene.glacier.thickness(crossing) == 500
}

test "a party that trusts a track over a worn bridge falls, is hauled out, and plants a warning" {
  var scene = Scene.new(:bold, 50, true)
  expect scene.run_until(team => team.is_hauling()) is not none
  expect scene.team.at == crossing and scene.glacier.is_open(crossing)
  expect scene.run_until(team => not team.is_hauling()) == hauling_ticks
  expect scene.team.at == crossing - 1
  expect scene.seen.flags.get(crossing)?.kind == :warning
}
