// A fall throws up a puff of snow, and rings spread from it until the climber is out, so that the
// viewer can find it from far above.
import gpu
import graphics { RenderPass }
import shading { Quad, Rgba, Vec2, abs, fract, noise, rgb, smoothstep }
import ../rope
import ../world { World }
import ./light { Light }
import ./shapes { over }

const reach: F32 = 4.5
const ring_color = rgb(1.0, 0.06, 0.08)

// The puff of one fall, with its rings. `done` is how far the haul has got, from 0 to 1.
pub data Puff { at: Vec2, done: F32 }

pub fn gather(shown: World) -> List<Puff> {
  var puffs = List<Puff>()
  for k, team in shown.trip.parties {
    if not team.is_hauling() { continue }
    puffs.push(Puff {
      at: shown.ropes[k].place(0, shown.unspent),
      done: rope.progress(team, shown.unspent),
    })
  }

  puffs
}

pub fn draw(edit pass: RenderPass, puffs: gpu.Buffer<Puff>, light: Light) {
  pass.draw_quads(
    puffs,
    :premultiplied,
    puff => Quad.square(puff.at, reach),
    (pixel, puff) => puff.color_at(pixel.position_2d(), light),
  )
}

fn Puff.color_at(self, place: Vec2, light: Light) -> Rgba {
  offset = place - @at
  spread = fract(@done * 4.0)
  ring = light.coverage(
    abs(offset.length() - 0.6 - spread * (reach - 1.0)) - max(light.pixel * 0.8, 0.035)
  )
  size = 0.6 + @done.sqrt() * 6.0
  billows = noise(offset * 2.5 / size + @at) * 0.7 + noise(offset * 7.0 / size) * 0.3
  snow = smoothstep(size, size * 0.3, offset.length() + billows * size * 0.4)
    * smoothstep(0.25, 0.02, @done)
  over(ring_color.opaque() * (ring * (1.0 - spread) * 0.8), light.on_level() * 1.12, snow * 0.9)
}
