// The logbook's strip, and the notice that shows in the past.
import icons { Icon }
import widgets/list_keys
import ./diary { Kind }
import ./plot { FallMark, Plot }
import ./rewind
import ./tools { Tool }

// A red mark is too thin to aim at, so it can be pressed from this many seconds away.
const mark_reach = 3.0

// On a phone, a bar's figure needs this much of the strip's width, in percent.
const narrowest_figure = 4.5

// How many seconds wide the strip is.
live span = max(rewind.furthest - rewind.oldest, 1)

// Both tries are drawn to this scale.
live most_packs =
  max((rewind.current.bars + rewind.abandoned.bars).map(bar => bar.packs).max() else 0, 1)

// In percent of the strip's width.
fn length(seconds: F64) -> F64 { seconds * 100.0 / F64(@span) }
fn across(second: Int) -> F64 { length(F64(second - rewind.oldest)) }

table label_of(kind: Kind) -> Str {
  :warm   => Tool.warm.label
  :snow   => Tool.snow.label
  :ladder => Tool.ladder.label
  :order  => "Order"
}

pub view Strip() {
  if rewind.is_open {
    <div class="logbook panel" role="region" aria-label="Logbook strip">
      <div>
        <div class="where">
          <b>"Second {rewind.second.with_commas()}"</b>
          <button class="small" on.click={rewind.go_back()}>
            <Icon name={icons.rotate_ccw}/>"Back {rewind.seconds_back} seconds"
          </button>
        </div>
        if rewind.comparison is some(difference) {
          <p class="comparison">{plot.describe(difference)}</p>
        } else {
          <p class="advice">"Pick a second to go back to, or a red mark to watch that fall."</p>
        }
      </div>
      <div>
        <div class="chart">
          <Timeline/>
          <div class="unreached" style.left="{across(rewind.present)}%"></div>
          // The bars and marks are placed from second 0, so only this has to move as time goes by.
          <div class="slot">
            <div style.left="{across(0)}%">
              <div class="plot abandoned" aria-hidden="true"><Try drawn={rewind.abandoned}/></div>
              <div class="plot current"><Try drawn={rewind.current} has_figures={true}/></div>
              <FallButtons/>
            </div>
          </div>
          <div class="playhead" style.left="{across(rewind.second)}%"></div>
        </div>
        <p class="axis">
          <span>"{rewind.oldest.with_commas()} s"</span>
          <small class="legend">
            <b class="packs">"Delivered"</b>
            <b class="fall">"Fall"</b>
            for kind in Kind.all { <b class="with-{kind.name}">{label_of(kind)}</b> }
          </small>
          <span>"{rewind.furthest.with_commas()} s"</span>
        </p>
      </div>
    </div>
  }
}

view Try(drawn: Plot, has_figures: Bool = false) {
  for bar in drawn.bars {
    from = max(bar.from, rewind.oldest)
    width = length(F64(bar.to - from))
    <span
      class="bar"
      role="img"
      aria-label="{bar.packs} packs delivered from second {bar.from} to {bar.to}"
      style.left="{length(F64(from))}%"
      style.width="{width}%"
    >
      <span class="packs" style.height="{F64(bar.packs) * 100.0 / F64(@most_packs)}%"></span>
      if has_figures and width > narrowest_figure { <b>{bar.packs}</b> }
    </span>
  }
  for fall in drawn.falls {
    <span class="mark fall" style.left="{length(F64(fall.second))}%"></span>
  }
  for mark in drawn.marks key (mark.second, mark.kind) {
    <span
      class="mark with-{mark.kind.name}"
      role="img"
      aria-label="{label_of(mark.kind)} used at second {mark.second}"
      style.left="{length(F64(mark.second))}%"
    ></span>
  }
}

// The browser's own slider ignores a press on its thumb, which here would cover several seconds.
view Timeline() {
  var is_dragging = false

  fn press(event: PointerEvent) {
    @is_dragging = event.button == 0
    if @is_dragging { rewind.pick(second_under(event)) }
  }

  fn drag(event: PointerEvent) {
    if @is_dragging and second_under(event) != rewind.second { rewind.pick(second_under(event)) }
  }

  <div
    class="timeline"
    role="slider"
    aria-label="Second"
    aria-valuemin={rewind.oldest}
    aria-valuemax={rewind.present}
    aria-valuenow={rewind.second}
    tabindex="0"
    autofocus
    on.keydown={steer(event)}
    on.pointerdown={press(event)}
    on.pointermove={drag(event)}
    on.pointerup={@is_dragging = false}
    on.pointercancel={@is_dragging = false}
  ></div>
}

fn second_under(event: PointerEvent) -> Int {
  seconds_in = (event.x / event.width * F64(@span)).round()
  rewind.oldest + seconds_in.to_int_clamped(0, rewind.present - rewind.oldest)
}

fn steer(event: KeyEvent) {
  if event.alt or event.ctrl or event.meta { return }
  rewind.pick(match event.key {
    "ArrowLeft" | "ArrowDown" => rewind.second - 1
    "ArrowRight" | "ArrowUp" => rewind.second + 1
    "PageDown" => rewind.second - rewind.seconds_back
    "PageUp" => rewind.second + rewind.seconds_back
    "Home" => rewind.oldest
    "End" => rewind.present
    else => return
  })

  event.prevent_default()
}

// The red marks are one stop for Tab, and the arrows move among them.
view FallButtons() {
  var last_focused = 0
  live falls = rewind.current.falls
  live stop = @falls.find_where(fall => fall.second == @last_focused) else @falls.size - 1

  fn move_focus(event: KeyEvent, from: Size) {
    move = list_keys.move_for(event.key, :row) else return
    to = list_keys.item_after(move, from, @falls.size, :stop, _ => true) else return
    Window.focus("fall-{@falls[to].second}")
    event.prevent_default()
  }

  <div class="fall-buttons" role="toolbar" aria-label="Falls to watch">
    for k, fall in @falls {
      (left, right) = (button_edge(@falls, k, -1), button_edge(@falls, k, 1))
      <button
        id="fall-{fall.second}"
        class="plain"
        aria-label="Fall at second {fall.second}"
        data-tip="Fall at second {fall.second}"
        data-tip-side="bottom"
        tabindex={if k == @stop { 0 } else { -1 }}
        style.left="{length(left)}%"
        style.width="{length(right - left)}%"
        on.focus={@last_focused = fall.second}
        on.keydown={move_focus(event, k)}
        on.click={rewind.watch(fall)}
      ></button>
    }
  </div>
}

// A mark's button goes no more than halfway to the next mark on that side, which is -1 or 1.
fn button_edge(falls: [FallMark], k: Int, side: Int) -> F64 {
  halfway = falls.get(k + side).map(next => F64((next.second - falls[k].second).abs()) / 2.0)
  F64(falls[k].second) + F64(side) * min(halfway else mark_reach, mark_reach)
}

pub view PastNotice() {
  if rewind.is_past {
    <div class="past panel">
      <p role="status">
        <strong>"You're in the past."</strong>" A tool or order will begin a new try."
      </p>
      <button class="small" on.click={rewind.try_again()}>"Try again"</button>
      <button class="small primary" on.click={rewind.go_to_present()}>"Now"</button>
    </div>
  }
}
