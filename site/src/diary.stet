// The record of one try, with an entry for each tick. The world has no other input than the
// viewer's tools and orders, so their uses are all that it takes to play a try again.
import shading { Vec2 }
import ./rules/expedition { Conditions }
import ./rules/navigator { Order }
import ./rules/surface { ticks_per_second }
import ./world { World }

// A viewer who has paused can go on using tools for ever within one tick. Past this many uses, the
// diary keeps only what they came to.
const most_uses = 64

pub type Kind = warm | snow | ladder | order

pub type Deed =
  | warm(place: Vec2, amount: F32)
  | snow(place: Vec2, amount: F32)
  | ladder(place: Vec2)
  | order(Order)
  | several(kinds: List<Kind>, outcome: Frozen<Conditions>)

pub fn Deed.done_to(self, take shown: World) -> World {
  claim result.differs_only_in_conditions(old shown)

  // Giving an order does nothing else, and no tool changes the one that stands.
  claim match self {
    :order(given) =>
      result.trip.order == given and result.trip.differs_only_in_order((old shown).trip)
    :several(_, _) => true
    else => result.trip.order == (old shown).trip.order
  }

  match self {
    :warm(place, amount) => shown.warm(place, amount)
    :snow(place, amount) => shown.snow(place, amount)
    :ladder(place) => shown.move_ladder(place)
    :order(given) => shown.give_order(given)
    :several(_, outcome) => shown.restore(outcome.value)
  }

  shown
}

spec fn Deed.turns(self, before: World, after: World) -> Bool {
  @done_to(before) returns _ and identical(@done_to(before), after)
}

pub fn Deed.has(self, kind: Kind) -> Bool {
  match self {
    :warm(_, _) => kind == :warm
    :snow(_, _) => kind == :snow
    :ladder(_) => kind == :ladder
    :order(_) => kind == :order
    :several(kinds, _) => kinds.has(kind)
  }
}

// `moment` is how far it was from one tick to the next, from 0 to 1. Only proofs have `left`, which
// is the world as this use left it when it was first made.
pub data Use { moment: F32, deed: Deed, left: ProofOnly<World> }

// The totals that a tick left, a party that fell in it, and the uses that were made after it and
// before the next. Only proofs have `began`, which is the world as the tick first left it.
pub type Entry {
  pub readonly delivered: Int,
  pub readonly falls: Int,
  pub readonly faller: Int?,
  pub readonly uses: List<Use> = [],
  pub readonly began: ProofOnly<World>,
}
  claim @delivered == @began.trip.books.delivered.sum() and @falls == @began.trip.falls
  claim identical(@began, @began.on_the_tick()) and @uses.size <= most_uses
  claim every k in 0..@uses.size {
    @uses[k].deed.turns(if k == 0 { @began } else { @uses[k - 1].left }, @uses[k].left)
  }

// The world as it first was, after this many of the uses.
pub spec fn Entry.world_after(self, uses: Size) -> World {
  require uses <= @uses.size

  if uses == 0 { @began } else { @uses[uses - 1].left }
}

pub spec fn Entry.ended(self) -> World { @world_after(@uses.size) }

spec fn Entry.leads_to(self, next: World) -> Bool {
  @ended().after_tick() returns _ and identical(@ended().after_tick(), next)
}

fn Entry.of(shown: World) -> Entry {
  Entry {
    delivered: shown.trip.books.delivered.sum(),
    falls: shown.trip.falls,
    faller: shown.trip.parties.find_where(
      team => team.is_hauling() and team.ticks_left == team.duration - 1
    ),
    began: proof_only(shown.on_the_tick()),
  }
}

// Takes a world that has had `uses_done` of the uses on to the next tick.
pub fn Entry.finish(self, edit shown: World, uses_done: Size) {
  proved require uses_done <= @uses.size and identical(shown.on_the_tick(), @world_after(uses_done))
  claim @leads_to(shown)

  shown.set_unspent(0.0)
  for k in uses_done..@uses.size {
    invariant identical(shown, @world_after(k))

    shown = @uses[k].deed.done_to(shown)
  }

  shown = shown.after_tick()
}

fn Entry.add(edit self, deed: Deed, after: World) {
  proved require deed.turns(@ended(), after.on_the_tick())
  claim identical(@ended(), after.on_the_tick()) and identical(@began, old @began)

  var use = Use { moment: after.unspent, deed, left: proof_only(after.on_the_tick()) }
  if @uses.size < most_uses { return @uses.push(use) }
  kinds = Kind.all.filter(kind => deed.has(kind) or @uses[most_uses - 1].deed.has(kind))
  use.deed = :several(kinds, Frozen.of(after.trip.conditions()))
  prove after.on_the_tick().differs_only_in_conditions(@ended())
  prove @ended().differs_only_in_conditions(@world_after(most_uses - 1))
  prove identical(after.on_the_tick(), use.deed.done_to(@world_after(most_uses - 1)))
  @uses[most_uses - 1] = use
}

// `entries[0]` is for the tick `first`.
pub type Diary { pub readonly first: Size = 0, entries: List<Entry> }
  claim @entries.size > 0
  // A try is one unbroken run. Each tick follows from the last, and from this try's uses alone.
  claim every k in 1..@entries.size { @entries[k - 1].leads_to(@entries[k].began) }

pub fn Diary.new(shown: World) -> Diary { Diary { entries: [Entry.of(shown)] } }

pub fn Diary.last(self) -> Int { @first + @entries.size - 1 }
pub fn Diary.last_second(self) -> Int { @last() / ticks_per_second }
pub fn Diary.entry(self, tick: Int) -> read Entry { @entries[tick - @first] }

pub fn Diary.add_tick(edit self, shown: World) {
  proved require @entry(@last()).leads_to(shown)
  claim @first == old @first and @last() == old @last() + 1 and @carries_on(old self)

  @entries.push(Entry.of(shown))
}

// `after` is the world as the deed has left it.
pub fn Diary.add_use(edit self, deed: Deed, after: World) {
  proved require deed.turns(@entry(@last()).ended(), after.on_the_tick())

  @entries[@entries.size - 1].add(deed, after)
}

// Drops all that came after this many of a tick's uses.
pub fn Diary.cut_after(edit self, tick: Int, uses: Size) {
  proved require @first <= tick <= @last()

  @entries.truncate(tick - @first + 1)
  @entries[tick - @first].uses.truncate(uses)
}

pub fn Diary.forget(edit self, ticks: Size) {
  proved require @first + ticks <= @last()

  @entries.remove_range(0, ticks)
  @first += ticks
}

// As far back as it still goes, this has all that an `earlier` diary had.
pub spec fn Diary.carries_on(self, earlier: Diary) -> Bool {
  earlier.first <= @first
    and earlier.last() <= @last()
    and every tick in @first..earlier.last() + 1 { identical(@entry(tick), earlier.entry(tick)) }
}

// The two are the same, up to the uses that came after this tick.
pub spec fn Diary.shares_with(self, other: Diary, tick: Int) -> Bool {
  other.first == @first <= tick <= min(@last(), other.last())
    and identical(@entry(tick).began, other.entry(tick).began)
    and every earlier in @first..tick { identical(@entry(earlier), other.entry(earlier)) }
}
