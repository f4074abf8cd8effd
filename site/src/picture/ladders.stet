// The viewer's ladders, each with a hand line on both sides.
import gpu
import graphics { RenderPass }
import shading { Quad, Rgba, Vec2, abs, fract, rgb, vec2 }
import ../rules/grid
import ../rules/surface { Ladder }
import ./light { Light }
import ./shapes { box, circle, over }

const rail_color = rgb(0.2, 0.075, 0.015)
const rung_color = rgb(0.85, 0.5, 0.14)
const line_color = rgb(0.8, 0.02, 0.04)
const half_width: F32 = 0.38
const rung_gap: F32 = 0.42

// One that hasn't been laid yet is drawn faintly.
pub data Plank { center: Vec2, half_length: F32, opacity: F32 }

pub fn Plank.of(ladder: Ladder, opacity: F32) -> Plank {
  (west, east) = (grid.center(ladder.west), grid.center(ladder.east))
  Plank { center: west.mix(east, 0.5), half_length: (east.x - west.x) / 2.0 + 0.2, opacity }
}

pub fn draw(edit pass: RenderPass, planks: [Plank], light: Light) {
  pass.draw_quads(
    gpu.Buffer.of(planks),
    :premultiplied,
    plank => Quad.rectangle(plank.center, vec2(plank.half_length * 2.0 + 1.4, 2.2), 0.0),
    (pixel, plank) => plank.color_at(pixel.position_2d() - plank.center, light) * plank.opacity,
  )
}

fn Plank.color_at(self, local: Vec2, light: Light) -> Rgba {
  (folded, bold) = (local.abs(), light.pixel * 0.25)
  rails = box(folded, vec2(0.0, half_width), vec2(@half_length, 0.045 + bold))
  rung = vec2((fract(local.x / rung_gap + 0.5) - 0.5) * rung_gap, local.y)
  rungs = max(box(rung, Vec2.zero(), vec2(0.06, half_width)), folded.x - @half_length + 0.1)

  // The hand lines bow in between their stakes.
  stake = vec2(@half_length + 0.3, 0.85)
  bow = stake.y - 0.2 * (1.0 - (folded.x / stake.x).powi(2))
  lines = min(
    max(abs(folded.y - bow) - 0.02 - bold, folded.x - stake.x),
    circle(folded, stake, 0.1 + bold),
  )

  var color = over(shading.transparent, rung_color * light.on_gear(), light.coverage(rungs))
  color = over(color, rail_color * light.on_gear(), light.coverage(rails))
  over(color, line_color * light.on_gear(), light.coverage(lines))
}
