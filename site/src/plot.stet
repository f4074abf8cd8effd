// What the strip shows of a try, and what it says of two.
import ./diary { Diary, Kind }
import ./logbook { Comparison }
import ./rules/surface { ticks_per_second }

pub const seconds_per_bar = 10

// The packs that were delivered between the beginnings of two seconds.
pub data Bar { key from: Int, to: Int, packs: Int }

// The red mark of a second that had a fall. `party` is the first that fell in it.
pub data FallMark { key second: Int, party: Int }

pub data Mark { second: Int, kind: Kind }

pub data Plot { bars: List<Bar> = [], falls: List<FallMark> = [], marks: List<Mark> = [] }

// Bars keep to the clock's tens, so the strip's edge may cut the first. The marks include the
// second that's under way.
pub fn Plot.of(record: Diary, oldest: Size) -> Plot {
  var drawn = Plot {}
  last = record.last_second()
  for from in oldest - oldest % seconds_per_bar..last by seconds_per_bar {
    to = min(from + seconds_per_bar, last)
    drawn.bars.push(Bar { from, to, packs: delivered_by(record, to) - delivered_by(record, from) })
  }

  for second in oldest..=last {
    if faller_in(record, second) is some(party) { drawn.falls.push(FallMark { second, party }) }
    for kind in Kind.all {
      if was_used_in(record, second, kind) { drawn.marks.push(Mark { second, kind }) }
    }
  }

  drawn
}

fn delivered_by(record: Diary, second: Int) -> Int {
  record.entry(second * ticks_per_second).delivered
}

// A fall belongs to the second that its tick ends, as it does in the totals.
fn faller_in(record: Diary, second: Int) -> Int? {
  start = second * ticks_per_second
  for tick in start + 1..=min(start + ticks_per_second, record.last()) {
    if record.entry(tick).faller is some(party) { return party }
  }

  none
}

fn was_used_in(record: Diary, second: Int, kind: Kind) -> Bool {
  start = second * ticks_per_second
  for tick in start..min(start + ticks_per_second, record.last() + 1) {
    if record.entry(tick).uses.any(use => use.deed.has(kind)) { return true }
  }

  false
}

pub fn describe(difference: Comparison) -> Text {
  packs = more_or_fewer(difference.delivered, "pack", "packs")
  falls = more_or_fewer(difference.falls, "fall", "falls")
  "At second {difference.second.with_commas()}: {packs} delivered and {falls}, compared with the last try."
}

fn more_or_fewer(difference: Int, one: Str, many: Str) -> Text {
  if difference == 0 { return "as many {many}" }
  (count, way) = (difference.abs(), if difference > 0 { "more" } else { "fewer" })
  "{count.with_commas()} {way} {if count == 1 { one } else { many }}"
}
