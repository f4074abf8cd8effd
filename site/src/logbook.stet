// The world, and the last three minutes of it. To go back, it takes a copy that it saved a few
// seconds earlier, and plays the diary on that.
import ./diary { Deed, Diary }
import ./rules/ladders
import ./rules/surface { ticks_per_second }
import ./world { World }

pub const seconds_kept = 180

// A copy of the world takes 6 MB, and playing ten seconds on it takes an eighth of a second.
const ticks_per_copy = 10 * ticks_per_second

// `shown` has reached `tick`, and `uses_done` of that tick's uses. The present is the end of the
// diary, and `present_moment` of the way to the next tick. `copies[0]` is of the diary's first
// tick. `furthest` is the furthest whole second that any try has reached. `edits` counts the
// viewer's changes to the diary.
pub type Logbook {
  pub readonly shown: World,
  pub readonly tick: Size = 0,
  uses_done: Size = 0,
  pub readonly current: Diary,
  pub readonly abandoned: Diary? = none,
  present_moment: F32 = 0.0,
  copies: List<Frozen<World>>,
  pub readonly furthest: Size = 0,
  pub readonly edits: Size = 0,
}

pub fn Logbook.new(seed: Int) -> Logbook {
  shown = World.new(seed)
  Logbook { shown, current: Diary.new(shown), copies: [Frozen.of(copy shown)] }
}

pub fn Logbook.oldest(self) -> Size { max(@furthest - seconds_kept, 0) }
pub fn Logbook.second(self) -> Size { @tick / ticks_per_second }

pub fn Logbook.is_past(self) -> Bool {
  @tick < @current.last() or @has_uses_to_repeat() or @shown.unspent < @present_moment
}

fn Logbook.has_uses_to_repeat(self) -> Bool { @uses_done < @current.entry(@tick).uses.size }

// ## Playing

// In the past this repeats what happened, and from the present it carries on live.
pub fn Logbook.advance(edit self, seconds: F32) {
  var moment = @shown.unspent + seconds * F32(ticks_per_second)
  while moment >= 1.0 {
    moment -= 1.0
    if @tick < @current.last() { @repeat_tick() } else { @live_tick() }
  }

  // A use waits until its moment has gone by, so a second that's picked stays as it began.
  while @has_uses_to_repeat() and @current.entry(@tick).uses[@uses_done].moment < moment {
    @repeat_use()
  }

  @shown.set_unspent(moment)
  if @tick == @current.last() { @present_moment = max(@present_moment, moment) }
}

fn Logbook.repeat_use(edit self) {
  @current.entry(@tick).uses[@uses_done].deed.act_on(edit @shown)
  @uses_done += 1
}

fn Logbook.repeat_uses(edit self) {
  while @has_uses_to_repeat() { @repeat_use() }
}

fn Logbook.repeat_tick(edit self) {
  @repeat_uses()
  @shown.next_tick()
  (@tick, @uses_done) = (@tick + 1, 0)
}

fn Logbook.live_tick(edit self) {
  @repeat_uses()
  @shown.next_tick()
  @current.add_tick(@shown)
  (@tick, @uses_done, @present_moment) = (@tick + 1, 0, 0.0)
  if @tick % ticks_per_copy == 0 { @copies.push(Frozen.of(copy @shown)) }
  @furthest = max(@furthest, @tick / ticks_per_second)
  @forget_old()
}

fn Logbook.forget_old(edit self) {
  oldest = @oldest()
  if @abandoned is some(earlier) and earlier.last_second() < oldest { @abandoned = none }
  if @current.first + ticks_per_copy <= oldest * ticks_per_second {
    @current.forget(ticks_per_copy)
    _ = @copies.remove(0)
  }
}

// ## Going back

// Shows the world as a second began, or the nearest second that's in the logbook.
pub fn Logbook.go_to(edit self, second: Int) {
  @seek(second.clamp(@oldest(), @current.last_second()) * ticks_per_second)
}

pub fn Logbook.go_to_present(edit self) {
  @seek(@current.last())
  @repeat_uses()
  @shown.set_unspent(@present_moment)
}

fn Logbook.seek(edit self, tick: Size) {
  number = (tick - @current.first) / ticks_per_copy
  @shown = @copies[number].value
  (@tick, @uses_done) = (@current.first + number * ticks_per_copy, 0)
  while @tick < tick { @repeat_tick() }
}

// ## A new try

pub fn Logbook.use_tool(edit self, deed: Deed) {
  is_idle = deed is :ladder(place)
    and ladders.effect_at(place, @shown.trip.glacier, @shown.trip.seen) == :nothing
  if is_idle { return }
  @try_again()
  deed.act_on(edit @shown)
  @current.add_use(deed, @shown)
  @uses_done = @current.entry(@tick).uses.size
  @edits += 1
}

// The moment that's shown becomes the present.
pub fn Logbook.try_again(edit self) {
  if not @is_past() { return }
  @abandoned = @current
  @current.cut_after(@tick, @uses_done)
  @copies.truncate((@tick - @current.first) / ticks_per_copy + 1)
  @present_moment = @shown.unspent
  @edits += 1
}

// How many more there had been in this try than in the abandoned one, as `second` began.
pub data Comparison { second: Size, delivered: Int, falls: Int }

pub fn Logbook.comparison(self) -> Comparison? {
  some(earlier) = @abandoned else return none
  second = min(@second(), earlier.last_second())
  tick = second * ticks_per_second
  Comparison {
    second,
    delivered: @current.entry(tick).delivered - earlier.entry(tick).delivered,
    falls: @current.entry(tick).falls - earlier.entry(tick).falls,
  }
}
