// Draws the world, from the ground up.
import browser
import gpu { Buffer }
import graphics { Frame, Texture }
import shading { Camera2d }
import ../world { World }
import ./climbers
import ./crevasses { Crevasses }
import ./falls
import ./flags
import ./footprints { Footprints }
import ./ground
import ./light { Light }
import ./terrain

// What's kept from one frame to the next. It's made again if the GPU is lost.
pub type Scene { land: Texture, cracks: Crevasses, prints: Footprints = Footprints.new() }

pub fn Scene.new(shown: World) -> Scene {
  Scene { land: terrain.survey(), cracks: Crevasses.new(shown.trip.glacier) }
}

pub fn Scene.follow(edit self, shown: World, seconds: F32) {
  @cracks.follow(shown.trip.glacier, seconds)
  @prints.follow(shown.strides)
}

pub fn Scene.draw(self, canvas: HTMLCanvasElement, shown: World, view: Camera2d) {
  var frame = Frame.new(canvas)
  light = Light.new(shown.seconds(), view.size.x / F32(frame.width))
  slices = Buffer.of(@cracks.slices(shown.trip.glacier))
  people = Buffer.of(climbers.gather(shown))
  pennants = Buffer.of(flags.gather(shown.trip.seen))
  (land, sunshine) = (@land, terrain.sunshine(edit frame, @land, light))

  // Whatever dents or shades the snow is drawn first, for the ground's shader to light.
  marks = frame.render_to_texture(frame.width, frame.height, shading.transparent, (edit pass) => {
    pass.camera = view
    crevasses.dent(edit pass, slices)
    @prints.draw(edit pass, light)
    climbers.shade(edit pass, people, light)
    flags.shade(edit pass, pennants, light)
  })

  frame.render_to_screen(shading.black, (edit pass) => {
    pass.camera = view
    pass.fill(pixel => ground.color_at(pixel.position_2d(), land, sunshine, marks, view, light))
    crevasses.draw(edit pass, slices, light)
    climbers.draw(edit pass, people, light)
    flags.draw(edit pass, pennants, light)
    falls.draw(edit pass, Buffer.of(falls.gather(shown)), light)
  })
}
