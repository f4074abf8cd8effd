// How far it looks to a camp from everywhere else. A chart is drawn from the surface alone, so it
// leads straight over any crack that nobody has flagged.
import ./grid { Cell }
import ./surface { Surface }
import ./valley { Camp }

// What it seems worth to cross a cell. Fresh snow is dear because it has to be probed.
const ladder_cost = 4
const track_cost = 10
const fresh_snow_cost = 24
const near_flag_cost = 8
const flag_cost = 150
const highest_cost = 300

pub const unreachable = 1_000_000_000

// A cell that's blocked costs nothing, since it's never crossed.
const blocked = 0

pub type Chart { pub readonly costs: List<Int>, pub readonly remaining: List<Int> }
  where costs.size == remaining.size == grid.cell_count

// This is Dijkstra's search, outward from the camp. Costs are small whole numbers, so a ring with a
// bucket for each total does the job of a heap.
pub fn Chart.new(seen: Surface, camp: Camp) -> Chart {
  costs = costs_of(seen)
  var remaining = List.filled(grid.cell_count, unreachable)
  var buckets = List.filled(highest_cost * 2, List<Cell>()), queued = 1, total = 0
  remaining[camp.cell()] = 0
  buckets[0].push(camp.cell())
  while queued > 0 {
    cell = buckets[total % buckets.size].pop() else {
      total += 1
      continue
    }

    queued -= 1
    if remaining[cell] < total { continue }
    for bearing in grid.bearings {
      next = grid.neighbor(cell, bearing) else continue
      through = total + costs[cell] * bearing.length / 10
      if costs[next] == blocked or through >= remaining[next] { continue }
      remaining[next] = through
      buckets[through % buckets.size].push(next)
      queued += 1
    }
  }

  Chart { costs, remaining }
}

fn costs_of(seen: Surface) -> List<Int> {
  var costs = List.filled_by(grid.cell_count, cell => plain_cost(seen, cell))
  for danger, _ in seen.flags {
    for cell in grid.around(danger, 1) {
      extra = if cell == danger { flag_cost } else { near_flag_cost }
      if costs[cell] != blocked { costs[cell] = min(costs[cell] + extra, highest_cost) }
    }
  }

  for ladder in seen.ladders {
    for cell in ladder.west..=ladder.east {
      if costs[cell] != blocked { costs[cell] = ladder_cost }
    }
  }

  costs
}

fn plain_cost(seen: Surface, cell: Cell) -> Int {
  if seen.is_blocked(cell) { return blocked }
  fresh_snow_cost - (fresh_snow_cost - track_cost) * min(seen.freshness(cell), 70) / 70
}
