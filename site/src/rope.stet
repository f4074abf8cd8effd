// Where the four climbers of a party are. The rules move a party from cell to cell, and this rounds
// that off into a walk. Nothing here feeds back into the rules.
import math { tau }
import shading { Vec2, direction, noise, random, smoothstep, vec2 }
import ./rules/expedition { Expedition }
import ./rules/grid { Cell }
import ./rules/party { Party, rope_size }

// This is the length of rope between two climbers, in cells.
pub const spacing: F32 = 0.62

// In cells a tick.
const top_speed: F32 = 0.3

// The leader drops a crumb after each `spacing` that it walks, and the others follow those.
// `places` has the leader first, and `earlier` is where they all were a tick before.
pub type Rope {
  pub readonly number: Int,
  pub readonly facing: Vec2 = vec2(1.0, 0.0),
  places: [Vec2; rope_size],
  earlier: [Vec2; rope_size],
  crumbs: [Vec2; rope_size],
}

pub fn Rope.new(number: Int, team: Party) -> Rope {
  places = [grid.center(team.at); rope_size]
  Rope { number, places, earlier: places, crumbs: places }
}

// `blend` goes from 0 to 1 between one tick and the next.
pub fn Rope.place(self, climber: Int, blend: F32) -> Vec2 {
  @earlier[climber].mix(@places[climber], blend)
}

pub fn Rope.distance_to(self, place: Vec2) -> F32 { (@places[1] - place).length() }

pub fn Rope.speed(self, climber: Int) -> F32 { (@places[climber] - @earlier[climber]).length() }

// How far a party is through its task, from 0 to 1.
pub fn progress(team: Party, blend: F32) -> F32 {
  (F32(team.duration - team.ticks_left - 1) + blend) / F32(team.duration)
}

// Returns both ends of a stride, if the leader has just finished one.
pub fn Rope.follow(edit self, team: Party, trip: Expedition) -> (Vec2, Vec2)? {
  @earlier = @places
  @walk(0, @leaders_goal(team, trip), 0.32)
  @turn(team)
  if team.is_hauling() { @dig_in(team) }
  has_strode = not team.is_hauling() and (@places[0] - @crumbs[0]).length() >= spacing
  if has_strode { @drop_crumb() }

  along = if team.is_hauling() { 0.0 } else { (@places[0] - @crumbs[0]).length() / spacing }
  for k in 1..rope_size {
    @walk(k, @crumbs[k].mix(@crumbs[k - 1], min(along, 1.0)), 0.8)
  }

  if has_strode { (@crumbs[1], @crumbs[0]) } else { none }
}

fn Rope.walk(edit self, climber: Int, goal: Vec2, eagerness: F32) {
  step = (goal - @places[climber]) * eagerness
  @places[climber] += step * (top_speed / max(step.length(), top_speed))
}

fn Rope.leaders_goal(self, team: Party, trip: Expedition) -> Vec2 {
  here = @stance(team.at, trip)
  match team.task {
    // It comes back from its resting place in time to set out.
    :resting if team.ticks_left > 12 => resting_place(@number, team)
    :resting | :waiting | :probing(_) => here
    :stepping(cell) => here.mix(@stance(cell, trip), progress(team, 1.0))
    :hauling => {
      span = trip.glacier.span_at[team.at] else panic("a haul is always from a crack")
      pit = trip.glacier.spans[span].middle()
      pit.mix(grid.center(team.anchor), smoothstep(0.55, 1.0, progress(team, 1.0)))
    }
  }
}

// Where in a cell the party stands. Everyone keeps to the right, so that two streams can pass.
fn Rope.stance(self, cell: Cell, trip: Expedition) -> Vec2 {
  center = grid.center(cell)
  if trip.seen.has_ladder(cell) { return center + @facing.perpendicular() * 0.12 }
  meander = noise(center * 0.4) - 0.5
  center + vec2(0.0, meander * 0.5) + @facing.perpendicular() * (0.15 + random(@number) * 0.12)
}

fn resting_place(number: Int, team: Party) -> Vec2 {
  grid.center(team.at) + direction(random(number) * tau) * (random(number + 7000).sqrt() * 3.6)
}

fn Rope.turn(edit self, team: Party) {
  wanted = if team.task is :probing(cell) {
    grid.center(cell) - @places[0]
  } else {
    (@places[0] - @earlier[0]) * 6.0
  }

  @facing = (@facing + wanted).normalize() else @facing
}

fn Rope.drop_crumb(edit self) {
  walked = @places[0] - @crumbs[0]
  for k in reverse 1..rope_size { @crumbs[k] = @crumbs[k - 1] }
  @crumbs[0] += walked.normalize_or_zero() * spacing
}

// The three who didn't fall line up behind the anchor, and heave.
fn Rope.dig_in(edit self, team: Party) {
  (anchor, fall) = (grid.center(team.anchor), grid.center(team.at))
  away = ((anchor - fall) * vec2(2.0, 1.0)).normalize_or_zero()
  done = progress(team, 1.0)
  heave = smoothstep(0.25, 0.4, done) * (0.12 * (done * 50.0).sin() + done * 0.5)
  for k in 0..rope_size {
    @crumbs[k] = anchor + away * (F32(k) * spacing * 0.85 - 0.3 + heave)
  }
}
