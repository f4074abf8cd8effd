import ./fixtures { cell }

const to_dome = Route { goal: :dome_camp }
const start = cell(150, 55)

// The cells that a navigator goes through on its way to Dome Camp, if nothing changes.
fn route(temperament: Temperament, seen: Surface, seed: u32) -> List<Cell> {
  way = Chart.new(seen, to_dome)
  var guide = Navigator.new(temperament, to_dome, seed), at = start, cells = List<Cell>()
  for _ in 0..1000 {
    at = guide.choose(at, seen, way) else continue
    cells.push(at)
    if at == to_dome.goal.cell() { return cells }
  }

  panic("it never arrived")
}

test "a party goes out of its way for a recent track, and a scout doesn't" {
  var seen = Surface.new()
  for column in 150..180 {
    seen.leave_track(cell(column, 55 - min(15 - (column - 165).abs(), 8)))
  }

  for _ in 0..50 { seen.tick() }
  expect route(:steady, seen, 1).count(at => seen.freshness(at) == 0) == 0
  expect route(:scout, seen, 1).count(at => seen.freshness(at) == 0) > 10
}

test "everyone finds a way round a hole and a line of flags" (kind: Temperament, seed: u32) {
  var seen = Surface.new()
  for row in 45..56 { seen.show_hole(cell(160, row), true) }
  for row in 56..60 { seen.plant(:wand, cell(160, row), cell(159, row)) }
  expect not route(kind, seen, seed).any(at => seen.is_blocked(at) or seen.flags.has(at))
}

test "the bold trust an older track than the wary, and nobody trusts one that's flagged" {
  var seen = Surface.new()
  (bold, wary) = (Navigator.new(:bold, to_dome, 1), Navigator.new(:wary, to_dome, 1))
  expect not bold.trusts(seen, start, :usual)
  seen.leave_track(start)
  expect wary.trusts(seen, start, :usual)
  seen.bury(start, 200)
  expect bold.trusts(seen, start, :usual) and not wary.trusts(seen, start, :usual)
  seen.plant(:wand, start, start)
  expect not bold.trusts(seen, start, :usual)
}

test "a party queues behind one that's going its way, but not for ever" {
  var seen = Surface.new()
  way = Chart.new(seen, to_dome)
  for near in grid.around(start, 1) { seen.stand(near, :homeward) }
  var guide = Navigator.new(:bold, to_dome, 1)
  expect guide.choose(start, seen, way) is not none
  for near in grid.around(start, 1) { seen.stand(near, :outward) }
  for _ in 0..patience { expect guide.choose(start, seen, way) is none }
  expect guide.choose(start, seen, way) is not none
}
