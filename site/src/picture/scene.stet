// Draws the world, from the ground up.
import browser
import gpu
import graphics { Frame, Texture }
import shading { Camera2d, rgba }
import ../world { World }
import ./crevasses { Crevasses }
import ./ground
import ./light { Light }
import ./terrain

// What's kept from one frame to the next. It's made again if the GPU is lost.
pub type Scene { land: Texture, cracks: Crevasses }

pub fn Scene.new(shown: World) -> Scene {
  Scene { land: terrain.survey(), cracks: Crevasses.new(shown.trip.glacier) }
}

pub fn Scene.follow(edit self, shown: World, seconds: F32) {
  @cracks.follow(shown.trip.glacier, seconds)
}

pub fn Scene.draw(self, canvas: HTMLCanvasElement, shown: World, view: Camera2d) {
  var frame = Frame.new(canvas)
  light = Light.new(shown.seconds(), view.size.x / F32(frame.width))
  slices = gpu.Buffer.of(@cracks.slices(shown.trip.glacier))
  sunshine = terrain.sunshine(edit frame, @land, light)

  // This has what dents the snow, for the ground's shader to light.
  marks = frame.render_to_texture(frame.width, frame.height, shading.transparent, (edit pass) => {
    pass.camera = view
    pass.draw_quads(
      slices,
      :sum,
      slice => slice.quad(),
      (pixel, slice) => { rgba(0.0, 0.0, slice.sag_at(pixel.position_2d()), 0.0) },
    )
  })

  land = @land
  frame.render_to_screen(shading.black, (edit pass) => {
    pass.camera = view
    pass.fill(pixel => {
      ground.color_at(pixel.position_2d(), land, sunshine, marks, view, light)
    })

    pass.draw_quads(
      slices,
      :alpha,
      slice => slice.quad(),
      (pixel, slice) => { slice.opening_at(pixel.position_2d(), light) },
    )
  })
}
