// A rope team. Its navigator proposes each step, and the code here decides whether to probe it
// first, takes it, and deals with what comes of that. A party is only ever on one cell, which is
// its leader's. The others are drawn behind it, and never fall.
import ./chart { Chart }
import ./conduct
import ./grid { Cell, are_adjacent }
import ./ice { Footing, Ice, Wear }
import ./navigator { Navigator, Order }
import ./surface { Surface }

pub const rope_size = 4
pub const probing_ticks = 9
pub const hauling_ticks = 90

// Each climber can carry one pack.
pub type Load = Int where 0 <= it <= rope_size

pub type Task = resting | waiting | probing(Cell) | stepping(Cell) | hauling

// What a party made of the cell that it chose. It steps onto the first two, and probes the others.
pub type Reading = trusted | ladder | doubtful_track | no_track

// `anchor` is the last firm ice that the party stood on, which is where the rope holds in a fall.
// `doubts` are the cells that its own probe has found too weak, and `tried` are those of them that
// it has probed since it last moved. The task takes `duration` ticks in all, and `ticks_left` more.
// `reading` is of the cell ahead, as that was when it last chose a step.
pub type Party {
  pub readonly at: Cell,
  pub readonly anchor: Cell,
  pub readonly doubts: Set<Cell> = Set(),
  pub readonly tried: Set<Cell> = Set(),
  pub readonly load: Load,
  pub readonly navigator: Navigator,
  pub readonly task: Task = :waiting,
  pub readonly duration: Size = 1,
  pub readonly ticks_left: Size = 0,
  pub readonly reading: Reading = :no_track,
}
  claim if @task == :hauling { @ticks_left < 9 * surface.ticks_per_second }
  // It probes or steps only on a cell beside its own.
  claim if @task is :probing(cell) | :stepping(cell) { are_adjacent(cell, @at) }
  // Whatever the order, a probe takes as long as ever, and a step goes only by its load and length.
  claim if @task is :probing(_) { @duration == 9 }
  claim if @task is :stepping(cell) { @duration == ticks_to_step(@at, cell, @load) }

spec fn ticks_to_step(from: Cell, to: Cell, load: Load) -> Int {
  is_straight = grid.row_of(from) == grid.row_of(to) or grid.column_of(from) == grid.column_of(to)
  (if is_straight { 4 } else { 6 }) + min(load, 1)
}

pub fn Party.new(at: Cell, load: Load, navigator: Navigator) -> Party {
  Party { at, anchor: at, load, navigator }
}

// The party's rope is anchored in firm ice, and it has doubts only about cracks.
pub spec fn Party.fits(self, glacier: Ice) -> Bool {
  glacier.is_firm(@anchor) and every cell in @doubts { not glacier.is_firm(cell) }
}

pub fn Party.is_hauling(self) -> Bool { @task == :hauling }
pub spec fn Party.is_trusting(self) -> Bool { @reading == :trusted }

// Its next turn is the last of this task.
pub spec fn Party.finishes(self, task: Task) -> Bool { @task == task and @ticks_left == 0 }

// Each cell round it is rock, or is an open hole or snow that it has found too weak, with no
// ladder.
pub fn Party.is_closed_in(self, seen: Surface) -> Bool {
  claim result == every near: Cell {
    if are_adjacent(near, @at) {
      seen.is_blocked(near) or (@doubts.has(near) and not seen.has_ladder(near))
    }
  }

  grid.bearings.all(bearing => {
    near = grid.neighbor(@at, bearing) else return true
    seen.bars(near, @doubts)
  })
}

pub fn Party.tick(edit self, edit glacier: Ice, edit seen: Surface, way: Chart, order: Order) {
  proved require @fits(glacier)
  claim @fits(glacier) and identical(glacier.span_at, old glacier.span_at)
  claim identical(seen.ladders, old seen.ladders) and identical(seen.is_hole, old seen.is_hole)
  claim @load == old @load
  claim conduct.goes_step_by_step(old self, self, glacier)
  claim conduct.obeys(order, old self, self, old glacier, old seen)
  claim conduct.heeds_its_probe(old self, self, seen)
  claim conduct.remembers_its_probes(old self, self, old glacier)
  claim conduct.flags_weak_snow(old self, old glacier, seen)
  claim conduct.wastes_no_probe(self, seen) and conduct.knows_what_it_tried(old self, self)
  claim conduct.gets_hauled_out(old self, self, glacier)
    and conduct.warns_of_its_fall(old self, seen)
  claim conduct.is_never_left_hanging(self, glacier, seen)
  claim if @is_closed_in(seen) { glacier.is_firm(@at) or @is_hauling() }
  claim if @is_hauling() and not old @is_hauling() { glacier.is_open(@at) or @is_closed_in(seen) }
  claim conduct.wears_its_bridge(old self, self, old glacier, glacier, seen)
  claim conduct.tracks_what_it_treads(old self, self, old glacier, old seen, seen)
  claim glacier.is_no_thicker_than(old glacier)
  claim conduct.opens_only_by_falling(old self, self, old glacier, glacier)
  claim conduct.leaves_flags_standing(old self, old glacier, old seen, seen)

  footing = glacier.footing(@touched_cell())
  if @act(footing, edit seen, way, order) is some(trodden) { glacier.tread(trodden, @wear()) }
  if glacier.is_open(@at) { @lose_footing(seen) }
  if @is_stranded(seen) { @begin(:hauling, hauling_ticks) }
}

// It's closed in on a bridge. The snow round it may never mend, so only the rope can get it off.
fn Party.is_stranded(self, seen: Surface) -> Bool {
  @at != @anchor and not @is_hauling() and @is_closed_in(seen)
}

// There's a hole under the party, and it falls in unless it's on a ladder.
pub fn Party.lose_footing(edit self, seen: Surface) {
  if not seen.has_ladder(@at) and not @is_hauling() { @begin(:hauling, hauling_ticks) }
}

// The cell that's under the leader's probe or foot.
pub fn Party.touched_cell(self) -> Cell {
  if @task is :probing(cell) | :stepping(cell) { cell } else { @at }
}

// The footing on that one cell is all that a party is told of the ice. Returns the cell that it
// has put its weight on, if any.
fn Party.act(edit self, footing: Footing, edit seen: Surface, way: Chart, order: Order) -> Cell? {
  seen.stand(@at, @navigator.stream())
  if @ticks_left > 0 {
    @ticks_left -= 1

    // A party that was closed in gives up its probe as soon as a way opens.
    if @task is :probing(cell) and not @may_probe(cell, seen) { @decide(edit seen, way, order) }
    return none
  }

  match @task {
    :resting | :waiting => @decide(edit seen, way, order)
    :probing(cell) => @read_probe(cell, footing, edit seen)
    :stepping(cell) if @may_step(cell, seen) => {
      @step(cell, footing, edit seen)
      @decide(edit seen, way, order)
      if not seen.has_ladder(cell) { return cell }
    }
    :stepping(_) => @decide(edit seen, way, order)
    :hauling => @finish_haul(edit seen)
  }

  none
}

fn Party.begin(edit self, task: Task, ticks: Size) {
  proved require ticks > 0 and (task != :hauling or ticks <= hauling_ticks)
  proved require if task is :probing(cell) | :stepping(cell) { are_adjacent(cell, @at) }
  proved require if task is :probing(_) { ticks == probing_ticks }
  proved require if task is :stepping(cell) { ticks == ticks_to_step(@at, cell, @load) }

  (@task, @duration, @ticks_left) = (task, ticks, ticks - 1)
}

// This is the choice between probing the snow and trusting the footprints on it.
fn Party.decide(edit self, edit seen: Surface, way: Chart, order: Order) {
  ruled_out = @tried.filter(cell => not @may_probe(cell, seen))
  next = @navigator.choose(@at, seen, way, doubts: @doubts, ruled_out: ruled_out)
    else return @begin(:waiting, 3)
  seen.stand(next, @navigator.stream())
  @reading = @read_signs(next, seen, order)
  if @reading is :trusted | :ladder {
    @begin_step(next)
  } else if @may_probe(next, seen) {
    @begin(:probing(next), probing_ticks)
  } else {
    @begin(:waiting, 3)
  }
}

fn Party.read_signs(self, cell: Cell, seen: Surface, order: Order) -> Reading {
  if @navigator.trusts(seen, cell, order) and not @doubts.has(cell) { return :trusted }
  if seen.has_ladder(cell) { return :ladder }
  if seen.freshness(cell) > 0 { :doubtful_track } else { :no_track }
}

fn Party.may_probe(self, cell: Cell, seen: Surface) -> Bool {
  not @tried.has(cell) or @is_closed_in(seen)
}

fn Party.read_probe(edit self, cell: Cell, footing: Footing, edit seen: Surface) {
  proved require are_adjacent(cell, @at)

  if footing != :weak {
    _ = @doubts.swap_remove(cell)
    _ = @tried.swap_remove(cell)
    seen.pull_flag(cell)
    @begin_step(cell)
  } else {
    @doubts.add(cell)
    @tried.add(cell)
    seen.plant(:wand, cell, @anchor)
    @begin(:waiting, 8)
  }
}

fn Party.begin_step(edit self, cell: Cell) {
  proved require are_adjacent(cell, @at)

  is_diagonal =
    grid.row_of(cell) != grid.row_of(@at) and grid.column_of(cell) != grid.column_of(@at)
  straight = if @load > 0 { 5 } else { 4 }
  @begin(:stepping(cell), if is_diagonal { straight + 2 } else { straight })
}

// This is asked as the foot comes down, since a hole may have opened or a ladder been moved.
fn Party.may_step(self, cell: Cell, seen: Surface) -> Bool { not seen.bars(cell, @doubts) }

fn Party.step(edit self, cell: Cell, footing: Footing, edit seen: Surface) {
  @move_to(cell)
  if footing == :firm or not seen.has_ladder(cell) { seen.leave_track(cell) }
  if footing == :firm { @anchor = cell }
}

fn Party.move_to(edit self, cell: Cell) {
  if cell != @at { @tried.clear() }
  (@at, @task) = (cell, :waiting)
}

fn Party.wear(self) -> Wear { 70 + @load * 15 }

fn Party.finish_haul(edit self, edit seen: Surface) {
  seen.plant(:warning, @at, @anchor)
  @move_to(@anchor)
  @begin(:waiting, 15)
}

// ## In camp

pub fn Party.has_arrived(self) -> Bool {
  @navigator.route.goal.is_reached_at(@at) and @task is not :hauling | :resting
}

pub fn Party.prepare(edit self, load: Load, navigator: Navigator, rest: Size) {
  proved require not @is_hauling()

  @begin(:resting, max(rest, 1))
  (@load, @navigator) = (load, navigator)
}
