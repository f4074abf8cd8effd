// The way round an obstacle that the chart leads straight into. Everyone shares the charts, so they
// can't allow for what one party's probe has found.
import ./chart { Chart }
import ./grid { Cell }

// A way from the start to `end`, which begins with the step to `first`. `estimate` is its `effort`,
// plus what the chart says remains.
data Lead { first: Cell, end: Cell, effort: Int, estimate: Int }

fn is_better(one: Lead, other: Lead) -> Bool { one.estimate < other.estimate }

// The first step of the best way to any cell that's nearer to camp than `obstacle` is, if there's
// such a way. This is the A* search.
pub fn first_step(start: Cell, obstacle: Cell, way: Chart, is_barred: fn(Cell) -> Bool) -> Cell? {
  claim if result is some(cell) { grid.are_adjacent(cell, start) }

  var leads = Heap<Lead>(), explored = Set<Cell>()
  leads.push(Lead { first: start, end: start, effort: 0, estimate: 0 }, is_better)
  while leads.pop(is_better) is some(lead) {
    invariant every queued in leads.items() {
      queued.end == start or grid.are_adjacent(queued.first, start)
    }

    if not explored.add(lead.end) { continue }
    if lead.end != start and way.remaining[lead.end] < way.remaining[obstacle] { return lead.first }
    for bearing in grid.bearings {
      end = grid.neighbor(lead.end, bearing) else continue
      if explored.has(end) or way.remaining[end] == chart.unreachable or is_barred(end) { continue }
      first = if lead.end == start { end } else { lead.first }
      effort = lead.effort + way.costs[end] * bearing.length / 10
      leads.push(Lead { first, end, effort, estimate: effort + way.remaining[end] }, is_better)
    }
  }

  none
}
