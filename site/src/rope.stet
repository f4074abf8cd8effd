// Where the four climbers of a party are. The rules move a party from cell to cell, and this rounds
// that off into a walk. Nothing here feeds back into the rules.
import math { tau }
import shading { Vec2, direction, noise, random, smoothstep, vec2 }
import ./holes { Holes }
import ./rules/expedition { Expedition }
import ./rules/grid { Cell }
import ./rules/ice { Ice }
import ./rules/party { Party, rope_size }
import ./rules/surface { Ladder, Surface }
import ./trail

// This is the length of rope between two climbers, in cells.
pub const spacing: F32 = 0.62

// In cells a tick.
const top_speed: F32 = 0.3

// Each tick, a climber walks this much of the way to its goal.
const leaders_eagerness: F32 = 0.32
const followers_eagerness: F32 = 0.8

// A climber goes as fast as it must to be off a hole in this many ticks. The picture is a tick
// behind, which makes half a second.
const scramble_ticks = 4

// In cells. Only a haul leaves anyone further than this from where they should be.
const longest_dash: F32 = 4.0

// A follower who has to leave the trail tries each of these ways.
const compass: List<Vec2> = List.filled_by(36, k => direction(F32(k) * tau / 36.0))

// A dash over a hole.
data Scramble { footing: Vec2, ticks_left: Int = scramble_ticks }

// Whether the leader has just dropped a crumb, and how far `along` it is to the next, from 0 to 1.
data Headway { has_strode: Bool, along: F32 }

// The leader drops a crumb after each `spacing` that it walks, and the others follow those.
// `places` has the leader first, and `earlier` is where they all were a tick before. `ladder` is
// the one that the leader is using, or has just left.
pub type Rope {
  pub readonly number: Int,
  pub readonly facing: Vec2 = vec2(1.0, 0.0),
  places: [Vec2; rope_size],
  earlier: [Vec2; rope_size],
  crumbs: [Vec2; rope_size],
  scrambles: [Scramble?; rope_size] = [none; rope_size],
  ladder: Ladder? = none,
}

pub fn Rope.new(number: Int, team: Party) -> Rope {
  places = [grid.center(team.at); rope_size]
  Rope { number, places, earlier: places, crumbs: places }
}

// `blend` goes from 0 to 1 between one tick and the next.
pub fn Rope.place(self, climber: Int, blend: F32) -> Vec2 {
  @earlier[climber].mix(@places[climber], blend)
}

// How far a place is from the nearest of the four.
pub fn Rope.distance_to(self, place: Vec2, blend: F32) -> F32 {
  var nearest = F32.infinity()
  for k in 0..rope_size { nearest = min(nearest, (@place(k, blend) - place).length()) }
  nearest
}

pub fn Rope.speed(self, climber: Int) -> F32 { (@places[climber] - @earlier[climber]).length() }

// How far a party is through its task, from 0 to 1.
pub fn progress(team: Party, blend: F32) -> F32 {
  (F32(team.duration - team.ticks_left - 1) + blend) / F32(team.duration)
}

// A party that's closed in on a bridge hauls too, but its leader is still on its feet.
pub fn has_fallen(team: Party, glacier: Ice) -> Bool {
  team.is_hauling() and glacier.is_open(team.at)
}

// Moves all four climbers on by a tick, to keep up with their party. Returns both ends of a stride,
// if the leader has just finished one on the snow.
pub fn Rope.follow(edit self, team: Party, trip: Expedition) -> (Vec2, Vec2)? {
  @earlier = @places
  headway = if Holes.near(@earlier, top_speed, trip) is some(open) {
    @move_beside(open, team, trip)
  } else {
    @move_freely(team, trip)
  }

  if headway.has_strode { @last_stride(trip.seen) } else { none }
}

// With no hole near, the leader walks toward its goal, and the others follow its crumbs.
fn Rope.move_freely(edit self, team: Party, trip: Expedition) -> Headway {
  @walk(0, @leaders_goal(team, trip), leaders_eagerness)
  headway = @track_leader(team, trip.seen)
  for k in 1..rope_size { @walk(k, @on_trail(k, headway.along), followers_eagerness) }
  headway
}

// Brings the facing, the ladder and the crumbs up to date, once the leader has moved.
fn Rope.track_leader(edit self, team: Party, seen: Surface) -> Headway {
  @turn(team)
  @mind_ladder(team, seen)
  if team.is_hauling() {
    @dig_in(team)
    return Headway { has_strode: false, along: 0.0 }
  }

  has_strode = @past_last_crumb() >= spacing
  if has_strode { @drop_crumb() }
  Headway { has_strode, along: @past_last_crumb() / spacing }
}

fn Rope.past_last_crumb(self) -> F32 { (@places[0] - @crumbs[0]).length() }

fn Rope.on_trail(self, climber: Int, along: F32) -> Vec2 {
  @crumbs[climber].mix(@crumbs[climber - 1], min(along, 1.0))
}

fn Rope.walk(edit self, climber: Int, goal: Vec2, eagerness: F32, speed: F32 = top_speed) {
  @places[climber] += at_most((goal - @places[climber]) * eagerness, speed)
  @scrambles[climber] = none
}

fn at_most(step: Vec2, length: F32) -> Vec2 { step * (length / max(step.length(), length)) }

fn Rope.leaders_goal(self, team: Party, trip: Expedition) -> Vec2 {
  here = @stance(team.at, trip)
  match team.task {
    // It comes back from its resting place in time to set out.
    :resting if team.ticks_left > 12 => resting_place(@number, team)
    :resting | :waiting | :probing(_) => here
    :stepping(cell) if trip.seen.is_blocked(cell) => here
    :stepping(cell) => here.mix(@stance(cell, trip), progress(team, 1.0))
    :hauling => {
      span = trip.glacier.span_at[team.at] else panic("a haul is always from a crack")
      pit = trip.glacier.spans[span].middle()
      pit.mix(grid.center(team.anchor), smoothstep(0.55, 1.0, progress(team, 1.0)))
    }
  }
}

// Where in a cell the party stands. Everyone keeps to the right, so that two streams can pass.
fn Rope.stance(self, cell: Cell, trip: Expedition) -> Vec2 {
  center = grid.center(cell)
  if trip.seen.has_ladder(cell) { return center + @facing.perpendicular() * 0.12 }
  meander = noise(center * 0.4) - 0.5
  center + vec2(0.0, meander * 0.5) + @facing.perpendicular() * (0.15 + random(@number) * 0.12)
}

fn resting_place(number: Int, team: Party) -> Vec2 {
  grid.center(team.at) + direction(random(number) * tau) * (random(number + 7000).sqrt() * 3.6)
}

fn Rope.turn(edit self, team: Party) {
  wanted = if team.task is :probing(cell) {
    grid.center(cell) - @places[0]
  } else {
    (@places[0] - @earlier[0]) * 6.0
  }

  @facing = (@facing + wanted).normalize() else @facing
}

fn Rope.drop_crumb(edit self) {
  walked = @places[0] - @crumbs[0]
  for k in reverse 1..rope_size { @crumbs[k] = @crumbs[k - 1] }
  @crumbs[0] += walked.normalize_or_zero() * spacing
}

// The three who didn't fall line up behind the anchor, and heave.
fn Rope.dig_in(edit self, team: Party) {
  (anchor, fall) = (grid.center(team.anchor), grid.center(team.at))
  away = ((anchor - fall) * vec2(2.0, 1.0)).normalize_or_zero()
  done = progress(team, 1.0)
  heave = smoothstep(0.25, 0.4, done) * (0.12 * (done * 50.0).sin() + done * 0.5)
  for k in 0..rope_size {
    @crumbs[k] = anchor + away * (F32(k) * spacing * 0.85 - 0.3 + heave)
  }
}

// ## Footprints

// The stride between the last two crumbs, without any part of it that a ladder bore.
fn Rope.last_stride(self, seen: Surface) -> (Vec2, Vec2)? {
  used = @ladder else return (@crumbs[1], @crumbs[0])
  trail.on_snow(@crumbs[1], @crumbs[0], seen.ladders + [used])
}

// A stride is finished well after the rules have moved on, and by then its ladder may have gone.
fn Rope.mind_ladder(edit self, team: Party, seen: Surface) {
  foot = team.touched_cell()
  if (seen.ladder_on(foot, foot) else seen.ladder_on(team.at, team.at)) is some(laid) {
    @ladder = laid
  } else if @ladder is some(last) {
    is_on_bare_bridge = last.west < foot < last.east
    is_past = not trail.is_spanned(@crumbs[0], last) and not trail.is_spanned(@places[0], last)
    if is_on_bare_bridge or is_past { @ladder = none }
  }
}

// ## Beside a hole

// As `move_freely`, but everyone keeps off the blue.
fn Rope.move_beside(edit self, open: Holes, team: Party, trip: Expedition) -> Headway {
  footing = @lead_past(open, team, trip)
  headway = @track_leader(team, trip.seen)
  @follow_past(open, footing, headway.along, team)
  headway
}

// Moves the leader, and returns its footing. One who has fallen is meant to be over the blue.
fn Rope.lead_past(edit self, open: Holes, team: Party, trip: Expedition) -> Vec2 {
  goal = @leaders_goal(team, trip)
  if has_fallen(team, trip.glacier) {
    @walk(0, goal, leaders_eagerness)
    return goal
  }

  @pick_way(0, @clear_of(open, goal, team, trip), leaders_eagerness, team, open)
}

// A leader whose goal is over the blue keeps to the edge. So it goes round the corner between firm
// ice and a ladder or a bridge.
fn Rope.clear_of(self, open: Holes, goal: Vec2, team: Party, trip: Expedition) -> Vec2 {
  if team.is_hauling() { return open.off(goal, team.anchor) }
  next = team.touched_cell()
  is_going = team.task is :stepping(_) and not trip.seen.is_blocked(next)
  if not is_going or trip.glacier.is_firm(team.at) { return open.off(goal, team.at) }
  if trip.glacier.is_firm(next) or open.under(goal) is none { return open.off(goal, next) }

  // Between two ladders or bridges, there's no edge to keep to.
  open.off(@stance(next, trip), next)
}

// The followers line up behind the leader's `footing`, or behind the anchor in a haul.
fn Rope.follow_past(edit self, open: Holes, footing: Vec2, along: F32, team: Party) {
  first = if team.is_hauling() { open.off(@crumbs[0], team.anchor) } else { footing }
  var goals = [first; rope_size]
  for k in 1..rope_size {
    goals[k] = foothold(@places[k], @on_trail(k, along), goals[..k], open)
    @pick_way(k, goals[k], followers_eagerness, team, open)
  }
}

// A follower keeps to the trail, unless a hole is in the way. Then it stands along the edge, behind
// the goals of those `ahead`. It crosses a hole only if there's no other way to stay roped.
fn foothold(place: Vec2, wanted: Vec2, ahead: [Vec2], open: Holes) -> Vec2 {
  (last, others) = (ahead[ahead.size - 1], ahead[..ahead.size - 1])
  is_in_reach = (wanted - last).length() < spacing * 1.1 and open.is_clear(last, wanted)
  if is_in_reach and open.is_clear(place, wanted) { return wanted }

  spots = compass.map(bearing => last + bearing * spacing).filter(spot => {
    others.all(other => (spot - other).length() > spacing * 1.3) and open.is_clear(last, spot)
  })

  // It favors the way that it has already gone, or it would dither.
  favored = wanted.mix(place, 0.5)
  spots.min_by(spot => (not open.is_clear(place, spot), (spot - favored).length().ordered_bits()))
    else last
}

// A climber walks toward its goal, or scrambles if there's a hole between. Returns where it now
// stands, or else the footing that it's scrambling for.
fn Rope.pick_way(
  edit self,
  climber: Int,
  goal: Vec2,
  eagerness: F32,
  team: Party,
  open: Holes,
) -> ignorable Vec2 {
  // The rope pulls a follower along behind one who scrambles.
  speed = if climber > 0 { max(@speed(climber - 1), top_speed) } else { top_speed }
  place = @places[climber]
  span = open.between(place, goal) else {
    @walk(climber, goal, eagerness, speed: speed)
    return @places[climber]
  }

  // An anchor may be a long way down the crack, so whoever is bound for it goes by the edge.
  is_bound_for_anchor = team.is_hauling() or (goal - place).length() > longest_dash
  edge = open.ashore(place + at_most(goal - place, top_speed), span, team.anchor)
  @scramble(climber, if is_bound_for_anchor { edge } else { goal }, speed, open)
}

fn Rope.scramble(edit self, climber: Int, wanted: Vec2, least_speed: F32, open: Holes) -> Vec2 {
  place = @places[climber]
  var dash = @scrambles[climber] else Scramble { footing: wanted }

  // The picture is a tick behind, so a landing only counts if its footing is still there.
  has_landed = (dash.footing - place).length() < 0.01 and open.under(place) is none
  if has_landed { dash = Scramble { footing: wanted } }

  // Partway over, there's no time to turn for somewhere that's much further off.
  if open.under(dash.footing) is not none {
    dash.footing = open.way_out(place, wanted)
  } else if (wanted - place).length() < (dash.footing - place).length() + spacing {
    dash.footing = wanted
  }

  distance = (dash.footing - place).length()
  speed = max(distance / F32(dash.ticks_left), least_speed)
  @places[climber] += at_most(dash.footing - place, speed)
  dash.ticks_left = max(dash.ticks_left - 1, 1)
  @scrambles[climber] = dash
  dash.footing
}
