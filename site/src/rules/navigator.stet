// How a party picks its next step. This is given the surface and a chart of it, and never the ice.
import shading { Vec2, direction, noise, random, vec2 }
import ./chart { Chart, Route }
import ./detour
import ./grid { Bearing, Cell }
import ./surface { Stream, Surface }

// A party follows a track without probing if its freshness is at least `trusts`.
pub table Temperament | trusts: Int {
  bold                | 1
  steady              | 50
  wary                | 90
  scout               | 60
}

// What the viewer has told all of the parties.
pub table Order | label: Str {
  usual         | "Usual"
  careful       | "Careful"
  hurry         | "Hurry"
}

// A party waits for the way to clear this many times, and then squeezes past.
const patience = 14

// A scout breaks its own trail straight for the camp. Each time that it's turned back, it follows
// the chart for longer than the last, so that it can't go round in circles. Anyone who finds no way
// ahead makes a detour, which lasts until they're nearer to camp than where they turned back.
pub type Navigator {
  pub readonly temperament: Temperament,
  pub readonly route: Route,
  seed: u32,
  choices: Int = 0,
  heading: Vec2 = Vec2.zero(),
  waits: Int = 0,
  setbacks: Int = 0,
  steps_by_chart: Int = 0,
  turned_back_at: Cell? = none,
}

pub fn Navigator.new(temperament: Temperament, route: Route, seed: u32) -> Navigator {
  Navigator { temperament, route, seed }
}

pub fn Navigator.stream(self) -> Stream { @route.stream() }

// Whether the signs on a cell are good enough to step there without probing.
pub fn Navigator.trusts(self, seen: Surface, cell: Cell, order: Order) -> Bool {
  temper: Temperament = match order {
    :usual => @temperament
    :careful => :wary
    :hurry => :bold
  }

  not seen.flags.has(cell) and seen.freshness(cell) >= temper.trusts
}

// Returns the neighboring cell to try next, or none to wait for a moment. A detour keeps off all of
// the party's `doubts`, and no choice is one of those that are `ruled_out`.
pub fn Navigator.choose(
  edit self,
  at: Cell,
  seen: Surface,
  way: Chart,
  doubts: Set<Cell> = Set(),
  ruled_out: Set<Cell> = Set(),
) -> Cell? {
  claim if result is some(cell) { grid.are_adjacent(cell, at) }

  @choices += 1
  next = try (@go_ahead(at, seen, way, ruled_out) else @go_round(at, seen, way, doubts, ruled_out))
  if seen.is_crowded(next, @stream()) and @waits < patience {
    @waits += 1
    return none
  }

  @waits = 0
  @steps_by_chart = max(@steps_by_chart - 1, 0)
  @heading = (grid.center(next) - grid.center(at)).normalize_or_zero()
  next
}

fn Navigator.go_ahead(
  edit self,
  at: Cell,
  seen: Surface,
  way: Chart,
  ruled_out: Set<Cell>,
) -> Cell? {
  if @turned_back_at is some(obstacle) and way.remaining[at] >= way.remaining[obstacle] {
    return none
  }

  @turned_back_at = none
  @strike_out(at, seen, way, ruled_out) else @follow_chart(at, seen, way, ruled_out)
}

fn Navigator.go_round(
  edit self,
  at: Cell,
  seen: Surface,
  way: Chart,
  doubts: Set<Cell>,
  ruled_out: Set<Cell>,
) -> Cell? {
  obstacle = @turned_back_at else at
  if detour.first_step(at, obstacle, way, cell => seen.bars(cell, doubts)) is some(next) {
    @turned_back_at = obstacle
    return next
  }

  // With no way round, it casts about. Once it has moved, it may probe the weak snow again.
  @turned_back_at = none
  best_neighbor(at, (cell, _) => if seen.bars(cell, ruled_out) { none } else { @whim(cell) })
}

fn Navigator.strike_out(
  edit self,
  at: Cell,
  seen: Surface,
  way: Chart,
  ruled_out: Set<Cell>,
) -> Cell? {
  if @temperament != :scout or @steps_by_chart > 0 { return none }
  wander = noise(vec2(F32(@seed % 1000), F32(@choices) * 0.07)) - 0.5
  course =
    (@route.goal.place() - grid.center(at)).normalize_or_zero().rotate(direction(wander * 1.8))
  next = best_neighbor(at, (cell, bearing) => {
    if seen.bars(cell, ruled_out) or seen.flags.has(cell) { return none }
    if way.remaining[cell] == chart.unreachable or unit(bearing).dot(course) < 0.4 { return none }
    @whim(cell) * 0.2 - unit(bearing).dot(course)
  })

  if next is none {
    @setbacks += 1
    @steps_by_chart = @setbacks * 3
  }

  next
}

// Only steps that get nearer are considered, so a whim can't lead a party astray for long. The
// longer it has queued, the more willing it is to break a trail round.
fn Navigator.follow_chart(
  self,
  at: Cell,
  seen: Surface,
  way: Chart,
  ruled_out: Set<Cell>,
) -> Cell? {
  best_neighbor(at, (cell, bearing) => {
    if way.remaining[cell] >= way.remaining[at] or seen.bars(cell, ruled_out) { return none }
    effort = F32(way.remaining[cell] + way.costs[cell] * bearing.length / 10)
    fear: F32 = if seen.flags.has(cell) and not seen.has_ladder(cell) { 100.0 } else { 0.0 }
    crowd: F32 = if seen.is_crowded(cell, @stream()) { 11.0 + F32(@waits) * 5.0 } else { 0.0 }
    effort + fear + crowd + @whim(cell) * 5.0 - unit(bearing).dot(@heading) * 6.0
  })
}

// The neighbor with the lowest score. One whose score is none is out of the question.
fn best_neighbor(at: Cell, score: fn(Cell, Bearing) -> F32?) -> Cell? {
  claim if result is some(cell) { grid.are_adjacent(cell, at) }

  var best: Cell? = none, lowest = F32.infinity()
  for bearing in grid.bearings {
    cell = grid.neighbor(at, bearing) else continue
    if score(cell, bearing) is some(scored) and scored < lowest { (best, lowest) = (cell, scored) }
  }

  best
}

// A number from 0 to 1 that differs for each party, choice and cell.
fn Navigator.whim(self, cell: Cell) -> F32 { random(Int(@seed) + @choices * 7919 + cell) }

fn unit(bearing: Bearing) -> Vec2 {
  vec2(F32(bearing.east), F32(bearing.south)) * (10.0 / F32(bearing.length))
}
