// The page: it runs the world, and draws it on each frame.
import browser
import gpu
import graphics
import shading { Vec2, vec2 }
import extra/zoomable/buttons
import widgets/tooltips
import ./camera
import ./controls
import ./help
import ./keyboard
import ./ledger
import ./logbook { Logbook }
import ./picture/scene { Scene, Sight }
import ./pointer
import ./requests
import ./rewind
import ./strip
import ./tally { Tally }
import ./toolbar
import ./viewpoint
import ./world { World }

const last_glacier = 1_000_000

var screen: HTMLCanvasElement? = none
var has_gpu: Bool? = none
var seed = number_in_address("glacier", last_glacier) else 1
var gpus_lost = 0
var counts: Tally? = none

// A browser may take its GPU away, as after a long sleep, and then have none for a while.
task find_gpu {
  loop {
    @has_gpu = await gpu.start()
    if @has_gpu == true {
      await gpu.lost()
      @gpus_lost += 1
      @has_gpu = none
    }

    await sleep(2s)
  }
}

task play {
  run while @screen is some(canvas)

  while @has_gpu != true { _ = await Window.next_frame() }
  var book = Logbook.new(@seed)
  book.advance(F32(number_in_address("second", 900) else world.head_start))
  loop {
    await show_while_gpu_lasts(edit book, canvas)
    while @has_gpu != true { _ = await Window.next_frame() }
  }
}

// An address such as ?glacier=7&second=30 chooses the cracks, and how long ago the parties set out.
fn number_in_address(name: Str, highest: Int) -> Int? {
  number = try (try URLSearchParams(window.location.search).get(name)).to_int()
  number.clamp(0, highest)
}

fn show_while_gpu_lasts(edit book: Logbook, canvas: HTMLCanvasElement) {
  lost_before = @gpus_lost
  var picture = Scene.new(book.shown), last_frame = await Window.next_frame(), seconds: F32 = 0.0
  while @gpus_lost == lost_before {
    graphics.resize_to_display(canvas)
    viewpoint.resize(vec2(F32(canvas.client_width), F32(canvas.client_height)))
    @counts = Tally.of(book.shown.trip)
    rewind.keep_up(book)
    viewpoint.keep_up(book.shown, seconds, is_strip_open: rewind.is_open)
    picture.follow(book.shown, seconds)
    picture.draw(canvas, book.shown, sight(book.shown))

    // A hidden tab gets no frames, so the gap is limited.
    now = await Window.next_frame()
    seconds = F32(min(now - last_frame, 250.0) / 1000.0)
    last_frame = now
    pointer.keep_brushing(edit book, seconds)
    has_jumped = requests.carry_out(edit book)
    if has_jumped { picture.jump(book.shown) }
    book.advance(seconds * controls.pace.speed)
  }
}

fn sight(shown: World) -> Sight {
  aim: Vec2? = if keyboard.is_aiming { viewpoint.lens.center } else { pointer.place() }
  Sight {
    view: viewpoint.lens.view(),
    preview: if aim is some(place) { controls.tool.preview(place, shown) } else { :nothing },
    followed: viewpoint.followed,
    shows_bridges: controls.shows_bridges,
  }
}

view Page() {
  <main
    class="dark"
    class.using-logbook={rewind.is_open or rewind.is_past}
    on.keydown={help.press(event)}
  >
    <canvas
      role="img"
      aria-label="A glacier seen from above, where roped parties ferry supplies between blue crevasses. The arrow keys move the view, and Enter uses the tool in the middle of it."
      on.mount={@screen = element}
      class="tool-{controls.tool.name}"
      tabindex="0"
      on.keydown={keyboard.press(event)}
      on.keyup={keyboard.lift(event)}
      on.blur={keyboard.stop_aiming()}
      on.contextmenu={event.prevent_default()}
      on.pointerdown={pointer.press(event)}
      on.pointermove={pointer.move(event)}
      on.pointerup={pointer.lift(event)}
      on.pointercancel={pointer.cancel(event)}
      on.pointerleave={pointer.leave()}
      on.wheel={viewpoint.turn_wheel(event)}
    ></canvas>
    if @counts is some(counts) {
      <ledger.CampLabels counts={counts}/>
      <ledger.Ledger counts={counts}><strip.Strip/><strip.PastNotice/></ledger.Ledger>
    }
    <viewpoint.Clearing>
      if @has_gpu == false {
        <p class="notice">"This page needs WebGPU."</p>
      } else if @counts is none {
        <p class="notice">"Roping up…"</p>
      }
    </viewpoint.Clearing>
    <toolbar.Toolbar/>
    <div class="zoom">
      <buttons.Buttons
        can_zoom_in={viewpoint.lens.zoom < camera.closest_zoom}
        can_zoom_out={not viewpoint.lens.is_showing_all()}
        on.zoom={viewpoint.zoom_by(value)}
      />
    </div>
    <help.Help next_glacier={@seed % last_glacier + 1}/>
    <tooltips.Tooltips/>
  </main>
}
