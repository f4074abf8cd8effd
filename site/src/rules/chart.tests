import ./fixtures { cell }
import ./surface { Ladder }

// This is on a level with Dome Camp, 32 cells to its west.
const start = cell(150, 55)

fn distance(seen: Surface) -> Int { Chart.new(seen, Route { goal: :dome_camp }).remaining[start] }

fn open_wall(edit seen: Surface, column: Int) {
  for row in 0..grid.rows { seen.show_hole(cell(column, row), true) }
}

test "a track makes the way seem shorter, and a flag makes it seem longer" {
  var seen = Surface.new()
  expect distance(seen) > 27 * fresh_snow_cost
  for column in 150..182 { seen.leave_track(cell(column, 55)) }
  expect distance(seen) == 32 * track_cost
  seen.plant(:wand, cell(160, 55), cell(159, 55))
  expect distance(seen) > 35 * track_cost
}

test "a hole across the valley cuts the way, and a ladder restores it" {
  var seen = Surface.new()
  for column in 150..182 { seen.leave_track(cell(column, 55)) }
  open_wall(edit seen, 160)
  expect distance(seen) == unreachable
  seen.lay(Ladder { west: cell(159, 55), east: cell(161, 55) })
  expect distance(seen) == 3 * ladder_cost + 29 * track_cost
}

test "each cell's distance is the best that its neighbors offer" (tracks: [Cell], flags: [Cell]) {
  var seen = Surface.new()
  for track in tracks { seen.leave_track(track) }
  for flag in flags { seen.plant(:wand, flag, flag) }
  drawn = Chart.new(seen, Route { goal: :col_camp, line: :winding })
  for here in 0..grid.cell_count {
    if seen.is_blocked(here) or here == Camp.col_camp.cell() { continue }
    var best = unreachable
    for bearing in grid.bearings {
      next = grid.neighbor(here, bearing) else continue
      best = min(best, drawn.remaining[next] + drawn.costs[next] * bearing.length / 10)
    }

    expect drawn.remaining[here] == best
  }
}
