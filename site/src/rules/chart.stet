// How far it looks to a camp from everywhere else. A chart is drawn from the surface alone, so it
// leads straight over any crack that nobody has flagged.
import shading { sin }
import ./grid { Cell }
import ./surface { Stream, Surface }
import ./valley { Camp }

// What it seems worth to cross a cell. Fresh snow is dear because it has to be probed.
const ladder_cost = 4
const track_cost = 10
const fresh_snow_cost = 20
const drift_cost = 22
const near_flag_cost = 8
const queue_cost = 7
const astray_cost = 12
const flag_cost = 150
const highest_cost = 300
const ring_size = 512

pub const unreachable = 1_000_000_000

// A cell that's blocked costs nothing, since it's never crossed.
const blocked = 0

// Guides disagree about the best line across the glacier, and each prefers to keep near its own.
// The lines wind across each other, which is what braids the tracks.
pub type Line = direct | northern | southern | winding

pub data Route { goal: Camp, line: Line = :direct }

pub const route_count = Camp.all.size * Line.all.size

pub fn Route.stream(self) -> Stream {
  if @goal.is_depot { :homeward } else { :outward }
}

pub fn Route.number(self) -> Int { Int(@line) * Camp.all.size + Int(@goal) }

pub fn Route.numbered(number: Int) -> Route {
  Route { goal: Camp.all[number % Camp.all.size], line: Line.all[number / Camp.all.size] }
}

fn Line.row_at(self, column: Int) -> Int? {
  x = F32(column)
  row = match self {
    :direct => return none
    :northern => 25.0 + sin(x * 0.07) * 8.0
    :southern => 84.0 + sin(x * 0.06 + 2.0) * 8.0
    :winding => 55.0 + sin(x * 0.045 + 1.0) * 20.0
  }

  row.to_int_clamped()
}

// The lists hold narrow numbers because JavaScript is much quicker with those.
pub type Chart { pub readonly costs: List<i32>, pub readonly remaining: List<i32> }
  where costs.size == remaining.size == grid.cell_count

// The rim of the grid is rock, so a step from any other cell can be taken without looking for it.
const offsets: List<i32> = grid.bearings.map(way => i32(way.south * grid.columns + way.east))

// This is Dijkstra's search, outward from the camp. Costs are small whole numbers, so a ring with a
// bucket for each total does the job of a heap.
pub fn Chart.new(seen: Surface, route: Route) -> Chart {
  costs = costs_of(seen, route)
  var remaining = List<i32>.filled(grid.cell_count, unreachable)
  var buckets = List.filled(ring_size, List<Int>()), queued = 1, total = 0
  remaining[route.goal.cell()] = 0
  buckets[0].push(route.goal.cell())
  while queued > 0 {
    due = replace(edit buckets[total % ring_size], [])
    queued -= due.size
    for cell in due {
      if remaining[cell] < total { continue }
      (straight, diagonal) = (total + costs[cell], total + costs[cell] * 14 / 10)
      for k, offset in offsets {
        next = cell + offset
        through = if (k & 1) == 0 { straight } else { diagonal }
        if through >= remaining[next] or costs[next] == blocked { continue }
        remaining[next] = i32(through)
        buckets[through % ring_size].push(next)
        queued += 1
      }
    }

    total += 1
  }

  Chart { costs, remaining }
}

fn costs_of(seen: Surface, route: Route) -> List<i32> {
  var costs = snow_costs(seen, route)
  avoid_flags(edit costs, seen)
  favor_ladders(edit costs, seen)
  costs
}

fn snow_costs(seen: Surface, route: Route) -> List<i32> {
  var costs = List<i32>.filled(grid.cell_count, blocked)
  stream = route.stream()
  for column in 0..grid.columns {
    favorite = route.line.row_at(column)
    for row in 0..grid.rows {
      cell = row * grid.columns + column
      if seen.is_blocked(cell) { continue }
      rows_astray = (row - (favorite else row)).abs()
      queue = if seen.is_crowded(cell, stream) { queue_cost } else { 0 }
      costs[cell] = i32(snow_cost(seen, cell) + queue + min(rows_astray / 3, astray_cost))
    }
  }

  costs
}

fn avoid_flags(edit costs: [i32], seen: Surface) {
  for danger, _ in seen.flags {
    for cell in grid.around(danger, 1) {
      extra: i32 = if cell == danger { flag_cost } else { near_flag_cost }
      if costs[cell] != blocked { costs[cell] = min(costs[cell] + extra, highest_cost) }
    }
  }
}

fn favor_ladders(edit costs: [i32], seen: Surface) {
  for ladder in seen.ladders {
    // A sure crossing is worth breaking a trail to.
    for cell in grid.around(ladder.west, 3) + grid.around(ladder.east, 3) {
      if not seen.flags.has(cell) { costs[cell] = min(costs[cell], track_cost) }
    }

    for cell in ladder.west..=ladder.east {
      if costs[cell] != blocked { costs[cell] = ladder_cost }
    }
  }
}

fn snow_cost(seen: Surface, cell: Cell) -> Int {
  untrodden = fresh_snow_cost + drift_cost * seen.softness[cell] / 100
  untrodden - (untrodden - track_cost) * min(seen.freshness(cell), 70) / 70
}
