// Warning flags, and the smaller wands that mark what a probe has found. They're drawn leaning up
// the picture, since from straight above a flag would be only a line.
import gpu
import graphics { RenderPass }
import shading { Quad, Rgba, Vec2, abs, random, rgb, sin, smoothstep, vec2 }
import ../rules/grid { Cell }
import ../rules/surface { Flag, Surface }
import ./ground
import ./light { Light }
import ./shapes { over, segment }

const warning_color = rgb(0.95, 0.01, 0.03)
const wand_color = rgb(1.0, 0.72, 0.0)
const pole_color = rgb(0.03, 0.025, 0.03)

pub data Pennant { foot: Vec2, height: F32, is_warning: Bool }

pub fn gather(seen: Surface) -> List<Pennant> {
  var pennants = List<Pennant>()
  for danger, flag in seen.flags { pennants.push(Pennant.of(danger, flag, seen.now)) }
  pennants
}

// A flag goes up quickly, and sinks as it's drifted over.
pub fn Pennant.of(danger: Cell, flag: Flag, now: Int) -> Pennant {
  lip = grid.center(flag.lip)
  foot = lip
    + (grid.center(danger) - lip).normalize_or_zero() * 0.35
    + vec2(0.0, random(danger) * 0.4 - 0.2)
  showing = smoothstep(-2.0, 4.0, F32(now - flag.planted_at))
    * smoothstep(-60.0, 200.0, F32(flag.buried_at - now))
  is_warning = flag.kind == :warning
  Pennant { foot, height: (if is_warning { 1.5 } else { 0.75 }) * showing, is_warning }
}

pub fn shade(edit pass: RenderPass, pennants: gpu.Buffer<Pennant>, light: Light) {
  pass.draw_quads(
    pennants,
    :sum,
    flag => Quad.stroke(flag.foot, flag.shadow_tip(light), 0.05 + light.pixel),
    (pixel, flag) => ground.shadow(
      light.coverage(segment(pixel.position_2d(), flag.foot, flag.shadow_tip(light), 0.03))
    ),
  )
}

fn Pennant.shadow_tip(self, light: Light) -> Vec2 { @foot + light.shadow_of(@height * 0.5) }

pub fn draw(edit pass: RenderPass, pennants: gpu.Buffer<Pennant>, light: Light) {
  pass.draw_quads(
    pennants,
    :premultiplied,
    flag => Quad.square(
      flag.foot + vec2(0.3, -0.5) * flag.height,
      flag.height * 0.65 + light.pixel,
    ),
    (pixel, flag) => flag.color_at(pixel.position_2d(), light),
  )
}

fn Pennant.color_at(self, place: Vec2, light: Light) -> Rgba {
  // This is in heights from the top of the pole.
  local = (place - @foot) / @height + vec2(0.0, 1.0)
  ripple = sin(local.x * 9.0 - light.time * 7.0 + @foot.y * 5.0)
  cloth = max(abs(local.y - 0.25 - ripple * local.x * 0.09) - 0.25 + local.x * 0.32, -local.x)
  pole = segment(local, Vec2.zero(), vec2(0.0, 1.0), 0.022)
  color = (if @is_warning { warning_color } else { wand_color }) * (0.9 + ripple * 0.15)
  over(
    pole_color.opaque() * light.coverage(pole * @height),
    color * light.on_gear(),
    light.coverage(cloth * @height),
  )
}
