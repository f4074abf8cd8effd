// The record of one try, with an entry for each tick. The world has no other input than the
// viewer's tools, so their uses are all that it takes to play a try again.
import shading { Vec2 }
import ./rules/surface { ticks_per_second }
import ./world { World }

pub type Deed = warm(place: Vec2, amount: F32) | snow(place: Vec2, amount: F32) | ladder(place: Vec2)

pub fn Deed.act_on(self, edit shown: World) {
  match self {
    :warm(place, amount) => shown.warm(place, amount)
    :snow(place, amount) => shown.snow(place, amount)
    :ladder(place) => shown.move_ladder(place)
  }
}

// `moment` is how far it was from one tick to the next, from 0 to 1.
pub data Use { moment: F32, deed: Deed }

// `uses` are those that were made after this tick, and before the next.
pub type Entry { pub readonly uses: List<Use> = [] }

// `entries[0]` is for the tick `first`.
pub type Diary { pub readonly first: Size = 0, entries: List<Entry> }

pub fn Diary.new() -> Diary { Diary { entries: [Entry {}] } }

pub fn Diary.last(self) -> Size { @first + @entries.size - 1 }
pub fn Diary.last_second(self) -> Size { @last() / ticks_per_second }
pub fn Diary.entry(self, tick: Size) -> read Entry { @entries[tick - @first] }

pub fn Diary.add_tick(edit self) { @entries.push(Entry {}) }

pub fn Diary.add_use(edit self, use: Use) { @entries[@entries.size - 1].uses.push(use) }

// Drops all that came after this many of a tick's uses.
pub fn Diary.cut_after(edit self, tick: Size, uses: Size) {
  @entries.truncate(tick - @first + 1)
  @entries[tick - @first].uses.truncate(uses)
}

pub fn Diary.forget(edit self, ticks: Size) {
  @entries.remove_range(0, ticks)
  @first += ticks
}
