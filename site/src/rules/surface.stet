// All that can be seen on the snow: tracks, flags, ladders, open holes and other parties. Climbers
// choose their way by this alone.
import ./grid { Cell }
import ./valley { Camp }

pub const ticks_per_second = 10

// The wind erases a track, and drifts over a flag, in this many ticks.
pub const track_life = 50 * ticks_per_second
pub const flag_life = 170 * ticks_per_second

pub const ladder_count = 6

// The rest of a rope team takes this long to clear a cell that its leader has left.
const passing_ticks = 9

// Parties that are going opposite ways pass on their right, so only those in the same stream queue.
pub type Stream = outward | homeward

pub type Ground = snow | camp | rock

// A wand marks what a probe found, and a warning marks a fall.
pub type FlagKind = wand | warning

// A flag is kept under the cell that it warns of, but it stands on firm ice at the `lip`.
pub data Flag { kind: FlagKind, lip: Cell, planted_at: Int, buried_at: Int }

// A ladder lies along a row.
pub data Ladder { west: Cell, east: Cell } where west <= east

pub fn Ladder.covers(self, cell: Cell) -> Bool { @west <= cell <= @east }

// Times are in ticks. Snowfall ages a track by moving its `trodden_at` back.
pub type Surface {
  pub readonly now: Int = 0,
  pub readonly ground: List<Ground>,
  pub readonly softness: List<Int>,
  pub readonly trodden_at: List<Int>,
  pub readonly is_hole: List<Bool>,
  occupied_at: List<Int>,
  pub readonly flags: Map<Cell, Flag> = Map(),
  pub readonly ladders: List<Ladder> = [],
}
  claim @ladders.size <= ladder_count
  claim are_apart(@ladders)
  claim @ground.size == @trodden_at.size == @is_hole.size == grid.cell_count

// No two ladders share a cell.
spec fn are_apart(ladders: [Ladder]) -> Bool {
  every later in 0..ladders.size {
    every earlier in 0..later {
      every cell: Cell {
        not (ladders[earlier].covers(cell) and ladders[later].covers(cell))
      }
    }
  }
}

pub fn Surface.new() -> Surface {
  Surface {
    ground: List.filled_by(grid.cell_count, cell => ground_at(cell)),
    softness: List.filled_by(grid.cell_count, cell => valley.softness(cell)),
    trodden_at: List.filled(grid.cell_count, -track_life),
    is_hole: List.filled(grid.cell_count, false),
    occupied_at: List.filled(grid.cell_count * 2, -passing_ticks),
  }
}

fn ground_at(cell: Cell) -> Ground {
  if valley.is_rock(cell) { return :rock }
  is_in_camp = Camp.all.any(camp => camp.distance_to(grid.center(cell)) < valley.camp_radius)
  if is_in_camp { :camp } else { :snow }
}

pub fn Surface.tick(edit self) {
  @now += 1
  now = @now
  @flags.retain((_, flag) => flag.buried_at > now)
}

// Falling snow does to a cell what the wind would in this many ticks. A flag stands taller than a
// footprint, but a whole fall of snow settles round it, so the two go at about the same time.
pub fn Surface.bury(edit self, cell: Cell, ticks: Int) {
  @trodden_at[cell] -= ticks
  if edit @flags.get(cell) is some(flag) { flag.buried_at -= ticks * 2 }
}

// ## Tracks

pub fn Surface.leave_track(edit self, cell: Cell) { @trodden_at[cell] = @now }

pub fn Surface.track_age(self, cell: Cell) -> Int { @now - @trodden_at[cell] }

// This is 100 for a track that has just been made, and 0 where there's none.
pub fn Surface.freshness(self, cell: Cell) -> Int {
  if @ground[cell] == :camp { return 100 }
  max(track_life - @track_age(cell), 0) * 100 / track_life
}

// ## Other parties

// A party is on a cell, or about to be.
pub fn Surface.stand(edit self, cell: Cell, stream: Stream) {
  @occupied_at[cell * 2 + Int(stream)] = @now
}

pub fn Surface.is_crowded(self, cell: Cell, stream: Stream) -> Bool {
  @now - @occupied_at[cell * 2 + Int(stream)] < passing_ticks and @ground[cell] == :snow
}

// ## Flags

// There's a flag for this cell, which the wind will take 170 seconds to drift over.
pub spec fn Surface.is_newly_flagged(self, cell: Cell) -> Bool {
  @flags.get(cell) is some(flag) and flag.buried_at - @now == 170 * ticks_per_second
}

pub fn Surface.plant(edit self, kind: FlagKind, danger: Cell, lip: Cell) {
  claim @is_newly_flagged(danger)
  claim if kind == :warning { @flags.get(danger)?.kind == :warning }

  // Nobody takes down a flag to put up a wand. They dig out the one that's there.
  buried_at = @now + flag_life
  if kind == :wand and edit @flags.get(danger) is some(standing) {
    standing.buried_at = buried_at
  } else {
    @flags[danger] = Flag { kind, lip, planted_at: @now, buried_at }
  }
}

pub fn Surface.pull_flag(edit self, cell: Cell) { _ = @flags.swap_remove(cell) }

// ## Holes and ladders

pub fn Surface.show_hole(edit self, cell: Cell, is_open: Bool) { @is_hole[cell] = is_open }

pub spec fn Surface.differs_only_in_holes(self, other: Surface) -> Bool {
  identical(self, Surface { ..other, is_hole: @is_hole })
}

pub spec fn Surface.differs_only_in_ladders(self, other: Surface) -> Bool {
  identical(self, Surface { ..other, ladders: @ladders })
}

pub fn Surface.has_ladder(self, cell: Cell) -> Bool { @ladders.any(ladder => ladder.covers(cell)) }

// A ladder that's on any of the cells from `west` to `east`.
pub fn Surface.ladder_on(self, west: Cell, east: Cell) -> Ladder? {
  @ladders.first_where(ladder => ladder.west <= east and west <= ladder.east)
}

// Whether it's plain to see that nobody could stand here.
pub fn Surface.is_blocked(self, cell: Cell) -> Bool {
  @ground[cell] == :rock or (@is_hole[cell] and not @has_ladder(cell))
}

// Whether a cell is no way to go, for someone who knows these ones to be too weak.
pub fn Surface.bars(self, cell: Cell, weak: Set<Cell>) -> Bool {
  @is_blocked(cell) or (weak.has(cell) and not @has_ladder(cell))
}

// When all of the ladders are out, the one that has lain longest is moved.
pub fn Surface.lay(edit self, ladder: Ladder) {
  proved require @ladder_on(ladder.west, ladder.east) is none

  if @ladders.size == ladder_count { @ladders.remove(0) }
  @ladders.push(ladder)
}

pub fn Surface.lift(edit self, ladder: Ladder) {
  if @ladders.find(ladder) is some(k) { @ladders.remove(k) }
}

// Where the ladders once lay.
pub type Layout { ladders: List<Ladder> }
  claim @ladders.size <= ladder_count and are_apart(@ladders)

pub fn Surface.layout(self) -> Layout { Layout { ladders: @ladders } }

pub fn Surface.lay_out(edit self, layout: Layout) { @ladders = layout.ladders }
