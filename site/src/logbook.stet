// The world, and the last three minutes of it. To go back, it takes a copy that it saved a few
// seconds earlier, and plays the diary on that.
import ./diary { Deed, Diary }
import ./rules/ladders
import ./rules/party { Party }
import ./rules/surface { ticks_per_second }
import ./world { World }

pub const seconds_kept = 180

// A copy of the world takes 6 MB, and playing ten seconds on it takes an eighth of a second.
const ticks_per_copy = 10 * ticks_per_second

// `shown` has reached `tick`, and `uses_done` of that tick's uses. The present is the end of the
// diary, and `present_moment` of the way to the next tick. `copies[0]` is of the diary's first
// tick. `furthest` is the furthest whole second that any try has reached. `edits` counts the
// viewer's changes to the diary.
pub type Logbook {
  pub readonly shown: World,
  pub readonly tick: Size = 0,
  uses_done: Size = 0,
  pub readonly current: Diary,
  pub readonly abandoned: Diary? = none,
  present_moment: F32 = 0.0,
  copies: List<Frozen<World>>,
  pub readonly furthest: Size = 0,
  pub readonly edits: Size = 0,
}
  // What's shown is just what the world was when this try first came to that point.
  claim @current.first <= @tick <= @current.last() and @uses_done <= @current.entry(@tick).uses.size
  claim identical(@shown.on_the_tick(), @current.entry(@tick).world_after(@uses_done))
  claim @copies.size == (@current.last() - @current.first) / ticks_per_copy + 1
  claim @current.first % ticks_per_copy == 0
  claim every k in 0..@copies.size {
    identical(@copies[k].value, @current.entry(@current.first + k * ticks_per_copy).began)
  }
  // Each try has all of the strip up to its own end, and under 190 seconds in all.
  claim fits_the_strip(@current, @furthest)
  claim if @abandoned is some(earlier) { fits_the_strip(earlier, @furthest) }
  claim oldest_second(@furthest) * ticks_per_second <= @tick
  // Going back and playing on rewrite nothing that has happened, in either try.
  claim every pub method except [use_tool, try_again] {
    @current.carries_on(old @current)
      and (@abandoned is none or identical(@abandoned, old @abandoned))
  }

spec fn fits_the_strip(record: Diary, furthest: Size) -> Bool {
  oldest = max(furthest - 180, 0)
  record.first <= oldest * ticks_per_second
    and oldest <= record.last_second() <= furthest
    and record.last() - record.first < 190 * ticks_per_second
}

pub fn Logbook.new(seed: Int) -> Logbook {
  shown = World.new(seed)
  Logbook { shown, current: Diary.new(shown), copies: [Frozen.of(shown.on_the_tick())] }
}

fn oldest_second(furthest: Size) -> Size { max(furthest - seconds_kept, 0) }

pub fn Logbook.oldest(self) -> Size { oldest_second(@furthest) }
pub fn Logbook.second(self) -> Size { @tick / ticks_per_second }

pub fn Logbook.is_past(self) -> Bool {
  @tick < @current.last() or @has_uses_to_repeat() or @shown.unspent < @present_moment
}

fn Logbook.has_uses_to_repeat(self) -> Bool { @uses_done < @current.entry(@tick).uses.size }

// ## Playing

// In the past this repeats what happened, and from the present it carries on live.
pub fn Logbook.advance(edit self, seconds: F32) {
  var moment = @shown.unspent + seconds * F32(ticks_per_second)
  while moment >= 1.0 {
    moment -= 1.0
    if @tick < @current.last() { @repeat_tick() } else { @live_tick() }
  }

  // A use waits until its moment has gone by, so a second that's picked stays as it began.
  while @has_uses_to_repeat() and @current.entry(@tick).uses[@uses_done].moment < moment {
    @repeat_use()
  }

  @shown.set_unspent(moment)
  if @tick == @current.last() { @present_moment = max(@present_moment, moment) }
}

fn Logbook.repeat_use(edit self) {
  proved require @has_uses_to_repeat()

  @shown = @current.entry(@tick).uses[@uses_done].deed.done_to(@shown.on_the_tick())
  @uses_done += 1
}

fn Logbook.repeat_tick(edit self) {
  proved require @tick < @current.last()

  @current.entry(@tick).finish(edit @shown, @uses_done)
  (@tick, @uses_done) = (@tick + 1, 0)
}

fn Logbook.live_tick(edit self) {
  proved require @tick == @current.last()

  @current.entry(@tick).finish(edit @shown, @uses_done)
  @current.add_tick(@shown)
  (@tick, @uses_done, @present_moment) = (@tick + 1, 0, 0.0)
  if @tick % ticks_per_copy == 0 { @copies.push(Frozen.of(@shown.on_the_tick())) }
  @furthest = max(@furthest, @tick / ticks_per_second)

  oldest = oldest_second(@furthest)
  if @abandoned is some(earlier) and earlier.last_second() < oldest { @abandoned = none }
  if @current.first + ticks_per_copy <= oldest * ticks_per_second {
    @current.forget(ticks_per_copy)
    _ = @copies.remove(0)
  }
}

// ## Going back

// Shows the world as a second began, or the nearest second that's in the logbook.
pub fn Logbook.go_to(edit self, second: Int) {
  claim if @oldest() <= second <= @current.last_second() { @tick == second * ticks_per_second }
  claim identical(@shown, @current.entry(@tick).began) and @has_only_moved(old self)

  @seek(second.clamp(@oldest(), @current.last_second()) * ticks_per_second)
}

pub fn Logbook.go_to_present(edit self) {
  claim @tick == @current.last() and identical(@shown.on_the_tick(), @current.entry(@tick).ended())
  claim identical(@shown.unspent, @present_moment) and @has_only_moved(old self)

  @seek(@current.last())
  while @has_uses_to_repeat() { @repeat_use() }
  @shown.set_unspent(@present_moment)
}

spec fn Logbook.has_only_moved(self, before: Logbook) -> Bool {
  identical(
    (@current, @abandoned, @present_moment, @furthest),
    (before.current, before.abandoned, before.present_moment, before.furthest),
  )
}

fn Logbook.seek(edit self, tick: Size) {
  proved require @oldest() * ticks_per_second <= tick <= @current.last()

  number = (tick - @current.first) / ticks_per_copy
  @shown = @copies[number].value
  for earlier in @current.first + number * ticks_per_copy..tick {
    @current.entry(earlier).finish(edit @shown, 0)
  }

  (@tick, @uses_done) = (tick, 0)
}

// ## A new try

// An order counts as a use of a tool.
pub fn Logbook.use_tool(edit self, deed: Deed) {
  spec does_nothing = (deed is :order(standing) and standing == (old @shown).trip.order)
    or (deed is :ladder(at)
      and ladders.effect_at(at, (old @shown).trip.glacier, (old @shown).trip.seen) == :nothing)
  claim if does_nothing { identical(self, old self) }
  claim if not does_nothing {
    identical(@shown.on_the_tick(), deed.done_to((old @shown).on_the_tick()))
      and @has_branched_from(old self)
  }

  is_idle = match deed {
    :ladder(place) => ladders.effect_at(place, @shown.trip.glacier, @shown.trip.seen) == :nothing
    :order(given) => given == @shown.trip.order
    else => false
  }

  if is_idle { return }
  @try_again()
  moment = @shown.unspent
  @shown = deed.done_to(@shown.on_the_tick())
  @shown.set_unspent(moment)
  @current.add_use(deed, @shown)
  @uses_done = @current.entry(@tick).uses.size
  @edits += 1
}

// The moment that's shown becomes the present.
pub fn Logbook.try_again(edit self) {
  claim identical(@shown, old @shown) and @has_branched_from(old self)
  claim identical(
    @current.entry(@tick).uses[..],
    (old @current).entry(@tick).uses[..old @uses_done],
  )

  if not @is_past() { return }
  @abandoned = @current
  @current.cut_after(@tick, @uses_done)
  @copies.truncate((@tick - @current.first) / ticks_per_copy + 1)
  @present_moment = @shown.unspent
  @edits += 1
}

// The diary ends at what's shown. It has all that came before, and no use that's still to come. If
// that was the past, the whole of the try that was left is now the abandoned one.
spec fn Logbook.has_branched_from(self, before: Logbook) -> Bool {
  @tick == before.tick == @current.last()
    and not @is_past()
    and @current.shares_with(before.current, @tick)
    and identical(
      @abandoned,
      if before.is_past() { some(before.current) } else { before.abandoned },
    )
}

// How many more there had been in this try than in the abandoned one, as `second` began.
pub data Comparison { second: Size, delivered: Int, falls: Int }

pub fn Logbook.comparison(self) -> Comparison? {
  claim (result is none) == (@abandoned is none)
  claim if result is some(found) and @abandoned is some(left) {
    found.second == min(@tick, left.last()) / 10
      and is_the_difference(
        found,
        @current.entry(found.second * 10).began,
        left.entry(found.second * 10).began,
      )
  }

  some(earlier) = @abandoned else return none
  second = min(@second(), earlier.last_second())
  tick = second * ticks_per_second
  Comparison {
    second,
    delivered: @current.entry(tick).delivered - earlier.entry(tick).delivered,
    falls: @current.entry(tick).falls - earlier.entry(tick).falls,
  }
}

spec fn is_the_difference(found: Comparison, one: World, other: World) -> Bool {
  found.delivered == one.trip.books.delivered.sum() - other.trip.books.delivered.sum()
    and found.falls == hauling_or_rescued(one) - hauling_or_rescued(other)
}

spec fn hauling_or_rescued(shown: World) -> Int {
  shown.trip.parties.count(Party.is_hauling) + shown.trip.rescues
}
