import ./fixtures { cell }

const spot = cell(50, 50)

fn Surface.wait(edit self, seconds: Int) {
  for _ in 0..seconds * ticks_per_second { @tick() }
}

test "a track fades with time, and faster under snow" {
  var seen = Surface.new()
  expect seen.freshness(spot) == 0
  seen.leave_track(spot)
  expect seen.freshness(spot) == 100
  seen.wait(10)
  expect seen.freshness(spot) == 80
  seen.bury(spot, 250)
  expect seen.freshness(spot) == 30
  seen.wait(20)
  expect seen.freshness(spot) == 0
}

test "a flag stands until it's drifted over" {
  var seen = Surface.new()
  seen.plant(:warning, spot, spot - 1)
  seen.plant(:wand, spot + 1, spot + 2)
  seen.bury(spot + 1, 850)
  seen.wait(169)
  expect seen.flags.keys() == [spot]
  seen.wait(1)
  expect seen.flags.size == 0
}

test "a ladder opens a way over a hole, until it's moved to make a seventh" {
  var seen = Surface.new()
  seen.show_hole(spot, true)
  expect seen.is_blocked(spot)
  seen.lay(Ladder { west: spot - 1, east: spot + 1 })
  for row in 60..65 {
    seen.lay(Ladder { west: cell(49, row), east: cell(51, row) })
  }

  expect not seen.is_blocked(spot)
  seen.lay(Ladder { west: cell(49, 70), east: cell(51, 70) })
  expect seen.is_blocked(spot)
}
