// The expedition as it runs in time. Nothing here needs a GPU, so it outlives one that's lost.
import shading { Vec2 }
import ./rope { Rope }
import ./rules/expedition { Conditions, Expedition }
import ./rules/navigator { Order }
import ./rules/surface { ticks_per_second }
import ./trail { Stride, Trail }

// The page opens on an expedition that has been under way for this many seconds.
pub const head_start = 100

// `unspent` is how far it is from the last tick to the next, from 0 to 1.
pub type World {
  pub readonly trip: Expedition,
  pub readonly ropes: List<Rope>,
  pub readonly strides: Trail = Trail.new(),
  pub readonly unspent: F32 = 0.0,
}

pub fn World.new(seed: Int) -> World {
  trip = Expedition.new(seed)
  ropes = List.filled_by(trip.parties.size, k => Rope.new(k, trip.parties[k]))
  World { trip, ropes }
}

// This keeps no record. The page plays through a logbook, which tests compare with this.
pub fn World.advance(edit self, seconds: F32) {
  @unspent += seconds * F32(ticks_per_second)
  while @unspent >= 1.0 {
    @unspent -= 1.0
    @tick()
  }
}

// The logbook takes the ticks one at a time, and says how far it then is to the next.
pub fn World.after_tick(take self) -> World {
  @tick()
  @on_the_tick()
}

pub fn World.set_unspent(edit self, unspent: F32) { @unspent = unspent }

// The same world, with no time gone by since its last tick.
pub fn World.on_the_tick(take self) -> World {
  @unspent = 0.0
  self
}

fn World.tick(edit self) {
  @trip.tick()
  @strides.tick(@trip.seen.now)
  for k, team in @trip.parties {
    (from, to) = @ropes[k].follow(team, @trip) else continue
    @strides.add(Stride { from, to, made_at: F32(@trip.seen.now) + @trip.sky.at(from).buried })
  }
}

pub fn World.move_ladder(edit self, place: Vec2) { @trip.move_ladder(place) }
pub fn World.warm(edit self, place: Vec2, amount: F32) { @trip.sky.warm(place, amount) }
pub fn World.snow(edit self, place: Vec2, amount: F32) { @trip.sky.snow(place, amount) }
pub fn World.give_order(edit self, order: Order) { @trip.order = order }
pub fn World.restore(edit self, conditions: Conditions) { @trip.restore(conditions) }

pub spec fn World.differs_only_in_conditions(self, other: World) -> Bool {
  identical(self, World { ..other, trip: @trip }) and @trip.differs_only_in_conditions(other.trip)
}

pub fn World.seconds(self) -> F32 { (F32(@trip.seen.now) + @unspent) / F32(ticks_per_second) }

// The party of the climber who is drawn nearest to a place, if anyone is within five cells.
pub fn World.party_near(self, place: Vec2) -> Int? {
  nearest = try @ropes.min_by(line => line.distance_to(place, @unspent).ordered_bits())
  if nearest.distance_to(place, @unspent) <= 5.0 { nearest.number } else { none }
}

// A party whose leader has only just gone in, so that there's time to go and watch the rescue.
pub fn World.recent_fall(self) -> Int? {
  @trip.parties.find_where(team => team.is_hauling() and rope.progress(team, 0.0) < 0.25)
}
