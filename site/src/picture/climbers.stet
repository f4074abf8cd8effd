// The climbers, seen from above, with their ropes, probes and shadows.
import gpu
import graphics { RenderPass }
import shading { Quad, Rgb, Rgba, Vec2, abs, rgb, saturate, sin, smoothstep, vec2 }
import ../rope { Rope }
import ../rules/navigator { Temperament }
import ../rules/party { Party, rope_size }
import ../world { World }
import ./ground
import ./light { Light, lamplight }
import ./shapes { box, circle, over, segment }

table jacket_of(temperament: Temperament) -> Rgb {
  :bold   => rgb(0.62, 0.02, 0.035)
  :steady => rgb(0.015, 0.04, 0.16)
  :wary   => rgb(0.0, 0.24, 0.17)
  :scout  => rgb(0.33, 0.03, 0.5)
}

pub const pack_color = rgb(1.0, 0.33, 0.015)
const rope_color = rgb(0.35, 0.03, 0.05)
const dark_gear = rgb(0.015, 0.018, 0.03)
const depths = rgb(0.01, 0.1, 0.4)

// A line runs from `at` to `line_to`. It's the rope to the climber in front, or a leader's probe.
// `swing` is how far the left foot is ahead, and `sunk` is how far the climber is down a crevasse.
pub data Climber {
  at: Vec2,
  facing: Vec2,
  line_to: Vec2,
  jacket: Rgb,
  swing: F32,
  sunk: F32 = 0.0,
  has_pack: Bool,
  is_leader: Bool = false,
}

pub fn gather(shown: World) -> List<Climber> {
  var climbers = List<Climber>()
  for k, team in shown.trip.parties {
    for position in reverse 0..rope_size {
      climbers.push(pose(shown.ropes[k], team, position, shown))
    }
  }

  climbers
}

fn pose(line: Rope, team: Party, position: Int, shown: World) -> Climber {
  (blend, time) = (shown.unspent, shown.seconds())
  (at, jacket) = (line.place(position, blend), jacket_of(team.navigator.temperament))
  swing = sin(time * 11.0 + F32(line.number + position * 2)) * saturate(line.speed(position) * 9.0)
  has_pack = position < team.load
  if position > 0 {
    ahead = line.place(position - 1, blend)
    facing = (ahead - at).normalize() else line.facing
    return Climber { at, facing, line_to: ahead, jacket, swing, has_pack }
  }

  done = rope.progress(team, blend)
  reach = if team.task is :probing(_) { 0.5 + 0.3 * abs(sin(done * 6.283)) } else { 0.0 }
  sunk = if rope.has_fallen(team, shown.trip.glacier) {
    smoothstep(0.02, 0.09, done) * smoothstep(0.85, 0.4, done)
  } else {
    0.0
  }

  Climber {
    at,
    facing: line.facing,
    line_to: at + line.facing * reach,
    jacket,
    swing,
    sunk,
    has_pack,
    is_leader: true,
  }
}

pub fn shade(edit pass: RenderPass, climbers: gpu.Buffer<Climber>, light: Light) {
  pass.draw_quads(
    climbers,
    :sum,
    climber => Quad.stroke(climber.at, climber.shadow_tip(light), 0.22 + light.pixel),
    (pixel, climber) => ground.shadow(climber.shadow_at(pixel.position_2d(), light)),
  )
}

// Each headlamp throws a pool of light on the snow ahead.
pub fn light_the_way(edit pass: RenderPass, climbers: gpu.Buffer<Climber>, light: Light) {
  pass.draw_quads(
    climbers,
    :sum,
    climber => Quad {
      center: climber.at + climber.facing * 0.8,
      across: climber.facing * 1.8,
      down: climber.facing.perpendicular() * 1.3,
    },
    (pixel, _) => ground.lamp(
      beam((pixel.uv - 0.5) * vec2(3.6, 2.6) + vec2(0.8, 0.0)) * light.night
    ),
  )
}

// `point` is in cells ahead of the climber, and to one side.
fn beam(point: Vec2) -> F32 {
  cone = smoothstep(0.25 + abs(point.x) * 0.35, 0.0, abs(point.y)) * smoothstep(0.0, 0.35, point.x)
    * smoothstep(2.6, 0.2, point.x)
  spill = smoothstep(1.3, 0.0, (point - vec2(0.4, 0.0)).length())
  cone * 0.3 + spill * 0.08
}

pub fn draw(edit pass: RenderPass, climbers: gpu.Buffer<Climber>, light: Light) {
  pass.draw_quads(
    climbers,
    :alpha,
    climber => Quad.stroke(climber.at, climber.line_to, 0.03 + light.pixel),
    (pixel, climber) => climber.line_at(pixel.position_2d(), light),
  )
  pass.draw_quads(
    climbers,
    :premultiplied,
    climber => Quad.square(climber.at, climber.radius(light) * 1.6 + light.pixel),
    (pixel, climber) => climber.color_at(pixel.position_2d(), light),
  )
}

// From far above, climbers are drawn a little larger than life, so that they stay more than a
// pixel.
fn Climber.radius(self, light: Light) -> F32 {
  (0.2 + min(light.pixel, 0.2) * 0.5) * (1.0 - @sunk * 0.35)
}

fn Climber.color_at(self, place: Vec2, light: Light) -> Rgba {
  // x runs forward and y to the climber's right, in units of its radius.
  radius = @radius(light)
  local = vec2((place - @at).dot(@facing), @facing.cross(place - @at)) / radius
  side = shading.sign(local.y)
  boots = circle(local, vec2(-side * @swing * 0.75, side * 0.36), 0.26)
  arms = segment(local, vec2(0.0, side * 0.66), vec2(0.35 + side * @swing * 0.4, side * 0.8), 0.22)
  body = min(segment(local, vec2(0.0, -0.4), vec2(0.0, 0.4), 0.5), arms)
  pack = if @has_pack { box(local, vec2(-0.62, 0.0), vec2(0.3, 0.36)) - 0.2 } else { 9.0 }
  helmet = circle(local, vec2(0.18, 0.0), 0.32)

  var color = dark_gear.opaque() * light.coverage(boots * radius)
  color = over(color, @jacket, light.coverage(body * radius))
  color = over(color, pack_color, light.coverage(pack * radius))
  color = over(
    color,
    @jacket.mix(shading.white, 0.22),
    light.coverage(helmet * radius) * light.resolves(radius * 0.7),
  )
  lit = color.rgb() * (light.on_slope((@at - place) / radius * 0.35, 1.0) * 1.1 + light.glow())
  shown = lit.mix(depths * light.on_level() * color.a, @sunk * 0.45).with_alpha(color.a)
  lamp = light.coverage(circle(local, vec2(0.55, 0.0), 0.2 + min(light.pixel * 2.0, 0.3)) * radius)
    * light.night
  over(shown, lamplight * 4.0, lamp)
}

fn Climber.line_at(self, place: Vec2, light: Light) -> Rgba {
  half_width = max(0.016, light.pixel * 0.3)
  color = if @is_leader { dark_gear } else { rope_color }
  (color * light.on_gear()).with_alpha(
    light.coverage(segment(place, @at, @line_to, half_width)) * 0.9
  )
}

fn Climber.shadow_tip(self, light: Light) -> Vec2 { @at + light.shadow_of(0.42 * (1.0 - @sunk)) }

fn Climber.shadow_at(self, place: Vec2, light: Light) -> F32 {
  tip = @shadow_tip(light)
  outline = min(segment(place, @at, @at.mix(tip, 0.78), 0.115), circle(place, tip, 0.085))
  smoothstep(0.04 + light.pixel * 0.5, -0.02 - light.pixel * 0.5, outline)
}
