// Draws the world, from the ground up.
import browser
import gpu
import graphics { Frame, RenderPass, Texture }
import shading { Camera2d }
import ../world { World }
import ./climbers { Climber }
import ./crevasses { Crevasses, Slice }
import ./footprints { Footprints }
import ./ground
import ./light { Light }
import ./terrain

// What's kept from one frame to the next. It's made again if the GPU is lost.
pub type Scene { land: Texture, cracks: Crevasses, prints: Footprints = Footprints.new() }

pub fn Scene.new(shown: World) -> Scene {
  Scene { land: terrain.survey(), cracks: Crevasses.new(shown.trip.glacier) }
}

pub fn Scene.follow(edit self, shown: World, seconds: F32) {
  @cracks.follow(shown.trip.glacier, seconds)
  @prints.follow(shown.strides)
}

// What's sent to the GPU for one frame.
data Cast { slices: gpu.Buffer<Slice>, climbers: gpu.Buffer<Climber> }

fn Scene.cast(self, shown: World) -> Cast {
  Cast {
    slices: gpu.Buffer.of(@cracks.slices(shown.trip.glacier)),
    climbers: gpu.Buffer.of(
      climbers.gather(shown.ropes, shown.trip.parties, shown.unspent, shown.seconds())
    ),
  }
}

pub fn Scene.draw(self, canvas: HTMLCanvasElement, shown: World, view: Camera2d) {
  var frame = Frame.new(canvas)
  (cast, land) = (@cast(shown), @land)
  light = Light.new(shown.seconds(), view.size.x / F32(frame.width))
  sunshine = terrain.sunshine(edit frame, land, light)
  marks = frame.render_to_texture(frame.width, frame.height, shading.transparent, (edit pass) => {
    pass.camera = view
    @prints.draw(edit pass, light)
    cast.mark_snow(edit pass, light)
  })

  frame.render_to_screen(shading.black, (edit pass) => {
    pass.camera = view
    pass.fill(pixel => ground.color_at(pixel.position_2d(), land, sunshine, marks, view, light))
    cast.draw_on_snow(edit pass, light)
  })
}

// Draws what dents or shades the snow, for the ground's shader to light.
fn Cast.mark_snow(self, edit pass: RenderPass, light: Light) {
  pass.draw_quads(
    @slices,
    :sum,
    it => it.quad(),
    (pixel, it) => ground.sag(it.sag_at(pixel.position_2d())),
  )
  pass.draw_quads(
    @climbers,
    :sum,
    it => it.shadow_quad(light),
    (pixel, it) => ground.shadow(it.shadow_at(pixel.position_2d(), light)),
  )
}

fn Cast.draw_on_snow(self, edit pass: RenderPass, light: Light) {
  pass.draw_quads(
    @slices,
    :alpha,
    it => it.quad(),
    (pixel, it) => it.opening_at(pixel.position_2d(), light),
  )
  pass.draw_quads(
    @climbers,
    :alpha,
    it => it.line_quad(light),
    (pixel, it) => it.line_at(pixel.position_2d(), light),
  )
  pass.draw_quads(
    @climbers,
    :premultiplied,
    it => it.quad(light),
    (pixel, it) => it.color_at(pixel.position_2d(), light),
  )
}
