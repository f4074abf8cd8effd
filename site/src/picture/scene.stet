// Draws the world, from the ground up.
import browser
import gpu { Buffer }
import graphics { Frame, Grid, Texture }
import shading { Camera2d }
import ../rules/surface { Ladder }
import ../rules/weather { Tile }
import ../world { World }
import ./air
import ./camps
import ./climbers
import ./crevasses { Crevasses }
import ./falls
import ./flags
import ./footprints { Footprints }
import ./ground
import ./helicopter
import ./ladders { Plank }
import ./light { Light }
import ./terrain

// What's shown where the tool is aimed.
pub type Preview = nothing | ring(air.Ring) | ladder(Ladder)

// How the viewer is looking at the world.
pub data Sight { view: Camera2d, preview: Preview, followed: Int?, shows_bridges: Bool }

// What's kept from one frame to the next. It's made again if the GPU is lost.
pub type Scene {
  land: Texture,
  cracks: Crevasses,
  tiles: Grid<Tile>,
  prints: Footprints = Footprints.new(),
}

pub fn Scene.new(shown: World) -> Scene {
  Scene {
    land: terrain.survey(),
    cracks: Crevasses.new(shown.trip.glacier),
    tiles: Grid.filled(weather.columns, weather.rows, Tile {}),
  }
}

// The world has gone to another time, so nothing may linger from the last frame.
pub fn Scene.jump(edit self, shown: World) {
  (@cracks, @prints) = (Crevasses.new(shown.trip.glacier), Footprints.new())
}

pub fn Scene.follow(edit self, shown: World, seconds: F32) {
  @cracks.follow(shown.trip.glacier, seconds)
  @tiles.cells = Buffer.of(shown.trip.sky.tiles)
  @prints.follow(shown.strides)
}

pub fn Scene.draw(self, canvas: HTMLCanvasElement, shown: World, sight: Sight) {
  Sight { view, preview, followed, shows_bridges } = sight
  var frame = Frame.new(canvas)
  light = Light.new(shown.seconds(), view.size.x / F32(frame.width))
  slices = Buffer.of(@cracks.slices(shown.trip.glacier))
  people = Buffer.of(climbers.gather(shown))
  pennants = Buffer.of(flags.gather(shown.trip.seen))
  props = Buffer.of(camps.gather(shown.trip.books))
  flying = Buffer.of(helicopter.gather(shown.trip.helicopter, shown.unspent))
  (land, sunshine) = (@land, terrain.sunshine(edit frame, @land, @tiles, light))

  // Whatever dents, shades or lights the snow is drawn first, for the ground's shader to read.
  marks = frame.render_to_texture(frame.width, frame.height, shading.transparent, (edit pass) => {
    pass.camera = view
    crevasses.dent(edit pass, slices)
    @prints.draw(edit pass, @tiles, light)
    climbers.shade(edit pass, people, light)
    camps.shade(edit pass, props, light)
    helicopter.shade(edit pass, flying, light)
    flags.shade(edit pass, pennants, light)
    if light.night > 0.0 {
      climbers.light_the_way(edit pass, people, light)
      camps.glow(edit pass, props, light)
    }
  })

  frame.render_to_screen(shading.black, (edit pass) => {
    pass.camera = view
    pass.fill(pixel => ground.color_at(pixel.position_2d(), land, sunshine, marks, view, light))
    if shows_bridges { crevasses.reveal_bridges(edit pass, slices, light) }
    crevasses.draw(edit pass, slices, light)
    ladders.draw(edit pass, planks(shown, preview), light)
    climbers.draw(edit pass, people, light)
    camps.draw(edit pass, props, light)
    flags.draw(edit pass, pennants, light)
    falls.draw(edit pass, Buffer.of(falls.gather(shown)), light)
    helicopter.draw(edit pass, flying, light)
    air.draw(edit pass, @tiles, light)
    air.draw_cloud(edit pass, light)
    if followed is some(k) { air.draw_ring(edit pass, ring_round(shown, k), light) }
    if preview is :ring(ring) { air.draw_ring(edit pass, ring, light) }
  })
}

fn planks(shown: World, preview: Preview) -> List<Plank> {
  var all = shown.trip.seen.ladders.map(ladder => Plank.of(ladder, 1.0))
  if preview is :ladder(site) { all.push(Plank.of(site, 0.5)) }
  all
}

fn ring_round(shown: World, party: Int) -> air.Ring {
  line = shown.ropes[party]
  air.Ring {
    center: line.place(0, shown.unspent).mix(line.place(3, shown.unspent), 0.5),
    radius: 1.8,
  }
}
