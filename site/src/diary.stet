// The record of one try, with an entry for each tick. The world has no other input than the
// viewer's tools, so their uses are all that it takes to play a try again.
import shading { Vec2 }
import ./rules/expedition { Conditions }
import ./rules/surface { ticks_per_second }
import ./world { World }

// A viewer who has paused can go on using tools for ever within one tick. Past this many uses, the
// diary keeps only what they came to.
const most_uses = 64

pub table Kind | label: Str {
  warm         | "Warm"
  snow         | "Snow"
  ladder       | "Ladder"
}

pub type Deed =
  | warm(place: Vec2, amount: F32)
  | snow(place: Vec2, amount: F32)
  | ladder(place: Vec2)
  | several(kinds: List<Kind>, outcome: Frozen<Conditions>)

pub fn Deed.act_on(self, edit shown: World) {
  match self {
    :warm(place, amount) => shown.warm(place, amount)
    :snow(place, amount) => shown.snow(place, amount)
    :ladder(place) => shown.move_ladder(place)
    :several(_, outcome) => shown.restore(outcome.value)
  }
}

pub fn Deed.has(self, kind: Kind) -> Bool {
  match self {
    :warm(_, _) => kind == :warm
    :snow(_, _) => kind == :snow
    :ladder(_) => kind == :ladder
    :several(kinds, _) => kinds.has(kind)
  }
}

// `moment` is how far it was from one tick to the next, from 0 to 1.
pub data Use { moment: F32, deed: Deed }

// The totals that a tick left, a party that fell in it, and the uses that were made after it and
// before the next.
pub type Entry {
  pub readonly delivered: Int,
  pub readonly falls: Int,
  pub readonly faller: Int?,
  pub readonly uses: List<Use> = [],
}

fn Entry.of(shown: World) -> Entry {
  Entry {
    delivered: shown.trip.books.delivered.sum(),
    falls: shown.trip.falls,
    faller: shown.trip.parties.find_where(
      team => team.is_hauling() and team.ticks_left == team.duration - 1
    ),
  }
}

fn Entry.add(edit self, deed: Deed, after: World) {
  if @uses.size < most_uses { return @uses.push(Use { moment: after.unspent, deed }) }
  kinds = Kind.all.filter(kind => deed.has(kind) or @uses[most_uses - 1].deed.has(kind))
  outcome = Frozen.of(after.trip.conditions())
  @uses[most_uses - 1] = Use { moment: after.unspent, deed: :several(kinds, outcome) }
}

// `entries[0]` is for the tick `first`.
pub type Diary { pub readonly first: Size = 0, entries: List<Entry> }

pub fn Diary.new(shown: World) -> Diary { Diary { entries: [Entry.of(shown)] } }

pub fn Diary.last(self) -> Size { @first + @entries.size - 1 }
pub fn Diary.last_second(self) -> Size { @last() / ticks_per_second }
pub fn Diary.entry(self, tick: Size) -> read Entry { @entries[tick - @first] }

pub fn Diary.add_tick(edit self, shown: World) { @entries.push(Entry.of(shown)) }

// `after` is the world as the deed has left it.
pub fn Diary.add_use(edit self, deed: Deed, after: World) {
  @entries[@entries.size - 1].add(deed, after)
}

// Drops all that came after this many of a tick's uses.
pub fn Diary.cut_after(edit self, tick: Size, uses: Size) {
  @entries.truncate(tick - @first + 1)
  @entries[tick - @first].uses.truncate(uses)
}

pub fn Diary.forget(edit self, ticks: Size) {
  @entries.remove_range(0, ticks)
  @first += ticks
}
