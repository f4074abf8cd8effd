// The whole expedition: the ice, what's seen of it, the parties and their packs.
import random { Rng }
import shading { Vec2, vec2 }
import ./airlift { Airlift }
import ./chart { Chart, Line, Route }
import ./conduct
import ./cracks
import ./grid { Cell }
import ./ice { Ice }
import ./ladders
import ./navigator { Navigator, Order, Temperament }
import ./party { Party }
import ./stores { Stores }
import ./surface { Layout, Surface, ticks_per_second }
import ./valley { Camp }
import ./weather { Weather }

part promises, turns

pub const party_count = 600
pub const opening_stock = 1560

// One chart is redrawn this often, so news of a flag takes a few seconds to reach everyone.
const ticks_per_chart = 3

const shortest_rest = 2 * ticks_per_second

// How much the wind adds to a bridge in a second.
const drift = 28

// `falls` and `rescues` count the hauls that have begun and that have ended.
pub type Expedition {
  pub readonly glacier: Ice,
  pub readonly seen: Surface,
  pub readonly parties: List<Party>,
  pub readonly books: Stores,
  pub readonly helicopter: Airlift = :idle,
  pub sky: Weather = Weather.new(),
  pub order: Order = :usual,
  pub readonly falls: Size = 0,
  pub readonly rescues: Size = 0,
  charts: List<Chart>,
  next_departures: List<Int>,
  rng: Rng,
}
  // Every pack is waiting, carried or delivered.
  claim @books.supplied == @books.waiting.sum() + @parties.sum(load_of) + @books.delivered.sum()
  // No party is ever lost, and everyone who has fallen has been rescued or is being hauled out.
  claim @parties.size == party_count
  claim @falls == @rescues + @parties.count(Party.is_hauling)
  claim every team in @parties { team.fits(@glacier) }
  claim shows_the_holes(@seen, @glacier)
  // Only a tick changes these, so what it claims of them holds whatever the viewer does in between.
  claim every pub method except [tick] {
    identical((@parties, @books, @glacier, @charts), old (@parties, @books, @glacier, @charts))
      and identical((@rng, @next_departures), old (@rng, @next_departures))
      and @seen.differs_only_in_ladders(old @seen)
  }

// The holes that climbers see are just the ones that are open.
spec fn shows_the_holes(seen: Surface, glacier: Ice) -> Bool {
  every cell: Cell { seen.is_hole[cell] == glacier.is_open(cell) }
}

pub fn load_of(team: Party) -> Int { team.load }
pub fn Expedition.carried(self) -> Int { @parties.sum(load_of) }

pub fn Expedition.new(seed: Int) -> Expedition {
  // The first surface shows nothing of the ice but its holes, and the first charts are of that.
  claim result.seen.differs_only_in_holes(Surface.new())
  claim every k in 0..chart.route_count {
    identical(result.charts[k], Chart.new(result.seen, Route.numbered(k)))
  }

  claim result.order == :usual

  glacier = Ice.new(cracks.scatter(seed))
  var seen = Surface.new(), books = Stores.new(), rng = random.new(seed)
  show_holes(glacier, edit seen)
  for camp in Camp.all {
    if camp.is_depot { books.supply(camp, opening_stock) }
  }

  parties = muster(glacier, seen, edit books, edit rng)
  charts = List.filled_by(chart.route_count, k => Chart.new(seen, Route.numbered(k)))
  next_departures = List.filled(Camp.all.size, 0)
  Expedition { glacier, seen, parties, books, charts, next_departures, rng }
}

// Parties begin strung out across the glacier, half of them loaded and half going back for more.
fn muster(glacier: Ice, seen: Surface, edit books: Stores, edit rng: Rng) -> List<Party> {
  claim result.size == party_count and result.count(Party.is_hauling) == 0
  claim result.sum(load_of) == books.signed_out() - old books.signed_out()
  claim every team in result { team.fits(glacier) }

  var parties = List<Party>()
  for k in 0..party_count {
    home = pick_camp(edit rng, is_depot: k % 2 == 0)
    guide = set_out(temperament_of(k / 2), home, edit rng)
    start = firm_spot_between(home, guide.route.goal, glacier, seen, edit rng)
    parties.push(Party.new(start, books.exchange(home, 0), guide))
  }

  parties
}

fn firm_spot_between(from: Camp, to: Camp, glacier: Ice, seen: Surface, edit rng: Rng) -> Cell {
  claim glacier.is_firm(result)

  loop {
    along = F32(rng.float())
    aside = vec2(0.0, F32(rng.float() - 0.5) * 160.0 * along * (1.0 - along))
    cell = grid.nearest_cell(from.place().mix(to.place(), along) + aside)
    is_clear = not grid.around(cell, 1).any(near => seen.is_blocked(near))
    if is_clear and glacier.is_firm(cell) { return cell }
  }
}

fn set_out(temperament: Temperament, from: Camp, edit rng: Rng) -> Navigator {
  goal = pick_camp(edit rng, is_depot: not from.is_depot)
  line = Line.all[rng.below(Line.all.size)]
  Navigator.new(temperament, Route { goal, line }, u32.wrap(rng.below(1 << 30)))
}

table temperament_of_twelfth(twelfth: Int) -> Temperament {
  0     => :scout
  1..=2 => :wary
  3..=7 => :steady
  else  => :bold
}

fn temperament_of(number: Int) -> Temperament { temperament_of_twelfth(number % 12) }

fn pick_camp(edit rng: Rng, is_depot: Bool) -> Camp {
  rng.choice(Camp.all.filter(camp => camp.is_depot == is_depot)) else panic("each side has a camp")
}

// ## A tick

// Moves everything on by a tenth of a second. Its claims are explained and proved in promises.stet.
pub fn Expedition.tick(edit self) {
  claim identical(self, (old self).at_turn(party_count).after_falls())
  claim every k in 0..party_count { has_kept_the_rules(old self, self, k) }
  claim every k in 0..party_count { has_left_a_warning(old self, self, k) }
  claim @order == old @order and every k in 0..party_count { has_obeyed(old self, self, k) }
  claim every team in @parties { conduct.is_never_left_hanging(team, @glacier, @seen) }
  claim opens_only_by_falls(old self, self, party_count)
  claim is_tracked_only_by_boots(old self, self, party_count)
  claim every camp: Camp { has_counted_its_packs(old self, self, camp, party_count) }

  @pass_time()
  for k in 0..party_count {
    invariant (old self).survives_turns(k) and identical(self, (old self).at_turn(k))

    @move_party(k)
  }

  @catch_falls()
  proof a_tick_keeps_its_promises(old self)
}

// The wind, the weather and the helicopter do their work, and a chart may be redrawn.
fn Expedition.pass_time(edit self) {
  claim every camp: Camp {
    @books.stock(camp) == (old @books).stock(camp) + (old @helicopter).packs_due(camp)
  }

  claim identical(@parties, old @parties) and has_the_same_terrain(old self, self)
  claim every cell: Cell { @seen.trodden_at[cell] <= (old @seen).trodden_at[cell] }
  claim every cell: Cell { not @glacier.is_open(cell) or (old @glacier).is_open(cell) }

  @seen.tick()
  @helicopter.tick(edit @books)
  @sky.tick(edit @glacier, edit @seen)
  if @seen.now % ticks_per_second == 0 { @glacier.drift(drift) }
  show_holes(@glacier, edit @seen)
  if @seen.now % ticks_per_chart == 0 {
    k = @seen.now / ticks_per_chart % chart.route_count
    @charts[k] = Chart.new(@seen, Route.numbered(k))
  }
}

// Party k has its turn, and does its business in camp if it has arrived.
fn Expedition.move_party(edit self, k: Size) {
  claim @glacier.is_no_thicker_than(old @glacier)
  claim conduct.warns_of_its_fall((old @parties)[k], @seen)
  claim conduct.opens_only_by_falling((old @parties)[k], @parties[k], old @glacier, @glacier)
  claim conduct.keeps_the_rules((old @parties)[k], @parties[k], old @glacier, @glacier, @seen)
  claim conduct.obeys(@order, (old @parties)[k], @parties[k], old @glacier, old @seen)
  claim @order == old @order
  claim conduct.leaves_flags_standing((old @parties)[k], old @glacier, old @seen, @seen)
  claim conduct.tracks_what_it_treads(
    (old @parties)[k],
    @parties[k],
    old @glacier,
    old @seen,
    @seen,
  )
  claim every other in 0..party_count {
    other == k or identical(@parties[other], (old @parties)[other])
  }

  claim every camp: Camp {
    @books.stock(camp)
      == (old @books).stock(camp) + packs_handed_in((old @parties)[k], @parties[k], camp)
  }

  claim has_the_same_terrain(old self, self)

  edit team = @parties[k]
  was_hauling = team.is_hauling()
  team.tick(edit @glacier, edit @seen, @charts[team.navigator.route.number()], @order)
  if team.is_hauling() and not was_hauling {
    @falls += 1

    // Those whose turn is still to come mustn't step into what this fall has opened.
    show_holes(@glacier, edit @seen)
  }

  if was_hauling and not team.is_hauling() { @rescues += 1 }
  if team.has_arrived() {
    camp = team.navigator.route.goal
    guide = set_out(team.navigator.temperament, camp, edit @rng)
    rest = book_departure(edit @next_departures[Int(camp)], camp, @seen.now)
    team.prepare(@books.exchange(camp, team.load), guide, rest)
  }
}

// A drop can tear down the bridge under a party that has already had its turn.
fn Expedition.catch_falls(edit self) {
  claim identical(@glacier, old @glacier) and identical(@seen, old @seen)
  claim every team in @parties { conduct.is_never_left_hanging(team, @glacier, @seen) }
  claim every k in 0..party_count {
    conduct.has_at_most_fallen((old @parties)[k], @parties[k], @glacier)
  }

  @falls += drop_into_holes(edit @parties, @seen)
}

// Returns how many fell.
fn drop_into_holes(edit parties: List<Party>, seen: Surface) -> Size {
  var fallen = 0
  for edit team in parties {
    if team.is_hauling() or not seen.is_hole[team.at] { continue }
    team.lose_footing(seen)
    if team.is_hauling() { fallen += 1 }
  }

  fallen
}

// Camps send parties off at intervals, or those that had bunched up behind a trail breaker would
// stay bunched for good. Returns how many ticks this party has to rest.
fn book_departure(edit next_departure: Int, camp: Camp, now: Int) -> Size {
  departure = max(next_departure, now + shortest_rest)
  next_departure = departure + (if camp.is_depot { 7 } else { 11 })
  departure - now
}

// An open hole is the one thing about the ice that can be seen.
fn show_holes(glacier: Ice, edit seen: Surface) {
  proved require every cell: Cell { not (seen.is_hole[cell] and glacier.is_firm(cell)) }
  claim shows_the_holes(seen, glacier) and seen.differs_only_in_holes(old seen)

  for k, span in glacier.spans {
    invariant every done: Cell {
      if (glacier.span_at[done] else -1) < k { seen.is_hole[done] == glacier.is_open(done) }
    }

    for cell in span.west..span.east + 1 { seen.show_hole(cell, glacier.is_open(cell)) }
  }
}

// ## The viewer's tools

// Lays a ladder across the crack that's nearest to a place, or lifts one that's already there.
pub fn Expedition.move_ladder(edit self, place: Vec2) {
  // A tap lifts one ladder at most.
  claim @seen.ladders.size >= old @seen.ladders.size - 1
  claim every one in old @seen.ladders {
    every other in old @seen.ladders {
      one == other or @seen.ladders.has(one) or @seen.ladders.has(other)
    }
  }

  // Once a tap has laid a ladder, another at the same place lifts that one.
  claim if ladders.effect_at(place, @glacier, old @seen) is :lay(site) {
    @seen.ladders.last() == site and ladders.effect_at(place, @glacier, @seen) == :lift(site)
  }

  claim if ladders.effect_at(place, @glacier, old @seen) is :lift(laid) {
    not @seen.ladders.has(laid)
  }

  match ladders.effect_at(place, @glacier, @seen) {
    :lift(laid) => @seen.lift(laid)
    :lay(site) => @seen.lay(site)
    :nothing => {}
  }
}

// All that the viewer's tools and orders can change.
pub type Conditions { sky: Weather, ladders: Layout, order: Order }

pub fn Expedition.conditions(self) -> Conditions {
  Conditions { sky: @sky, ladders: @seen.layout(), order: @order }
}

pub fn Expedition.restore(edit self, conditions: Conditions) {
  (@sky, @order) = (conditions.sky, conditions.order)
  @seen.lay_out(conditions.ladders)
}

pub spec fn Expedition.differs_only_in_conditions(self, other: Expedition) -> Bool {
  identical(self, Expedition { ..other, sky: @sky, seen: @seen, order: @order })
    and @seen.differs_only_in_ladders(other.seen)
}
