// Each camp's tents, and its stack of crates.
import gpu
import graphics { RenderPass }
import shading { Quad, Rgb, Rgba, Vec2, abs, direction, random, rgb, smoothstep, vec2 }
import ../rules/stores { Stores }
import ../rules/valley { Camp }
import ./climbers { pack_color }
import ./ground
import ./light { Light, lamplight }
import ./shapes { box, segment }

pub const packs_per_crate = 40
const crates_per_row = 7
pub const most_crates = 49
pub const tents_per_camp = 14

const tent_colors: [Rgb; 4] = [
  rgb(1.0, 0.56, 0.02), rgb(0.8, 0.05, 0.03), rgb(1.0, 0.3, 0.01), rgb(0.02, 0.4, 0.42),
]

// A tent, or else a crate.
pub data Prop { at: Vec2, facing: Vec2, size: F32, color: Rgb, is_tent: Bool }

pub fn gather(books: Stores) -> List<Prop> {
  var props = List<Prop>()
  for camp in Camp.all {
    for k in 0..tents_per_camp { props.push(tent(camp, k)) }
    for k in 0..min(books.stock(camp).ceil_div(packs_per_crate), most_crates) {
      props.push(crate(camp, k))
    }
  }

  props
}

// Everything stands on the side that's away from the glacier, clear of the traffic.
fn outward(camp: Camp) -> Vec2 {
  vec2(if camp.is_depot { -1.0 } else { 1.0 }, 0.0)
}

// The tents are in two arcs on each side of the crates.
pub fn tent(camp: Camp, k: Int) -> Prop {
  seed = Int(camp) * 100 + k * 3
  (place_in_row, radius) = if k < 6 {
    (F32(k / 2), F32(5.6))
  } else {
    (F32(k / 2 - 3) * 0.72 - 0.3, F32(7.9))
  }

  angle = (0.88 + place_in_row * 0.38 + random(seed) * 0.06) * (if k % 2 == 0 { 1.0 } else { -1.0 })
  away = outward(camp).rotate(direction(angle))
  Prop {
    at: camp.place() + away * (radius + random(seed + 1) * 0.5),
    facing: away.rotate(direction(random(seed + 2) - 0.5)),
    size: 0.72 + random(seed + 2) * 0.22,
    color: tent_colors[(random(seed + 500) * 4.0).to_int_clamped(0, 3)],
    is_tent: true,
  }
}

pub fn crate(camp: Camp, k: Int) -> Prop {
  (row, place_in_row) = (k / crates_per_row, k % crates_per_row)
  at = camp.place()
    + outward(camp) * (4.6 + F32(row) * 0.66)
    + vec2(0.0, F32(place_in_row - 3) * 0.68)
  Prop {
    at,
    facing: direction(random(k) * 0.24 - 0.12),
    size: 0.29,
    color: pack_color * (0.8 + random(k + 99) * 0.2),
    is_tent: false,
  }
}

pub fn shade(edit pass: RenderPass, props: gpu.Buffer<Prop>, light: Light) {
  pass.draw_quads(
    props,
    :sum,
    prop => Quad.stroke(prop.at, prop.shadow_tip(light), prop.size + 0.2),
    (pixel, prop) => ground.shadow(
      smoothstep(
        0.08,
        -0.08,
        segment(pixel.position_2d(), prop.at, prop.shadow_tip(light), prop.size * 0.85),
      )
    ),
  )
}

// At night a tent glows, and lights the snow round it.
pub fn glow(edit pass: RenderPass, props: gpu.Buffer<Prop>, light: Light) {
  pass.draw_quads(
    props,
    :sum,
    prop => Quad.square(prop.at, if prop.is_tent { 3.5 } else { 0.0 }),
    (pixel, _) => ground.lamp(
      smoothstep(0.5, 0.0, (pixel.uv - 0.5).length()).powi(2) * 0.3 * light.night
    ),
  )
}

fn Prop.shadow_tip(self, light: Light) -> Vec2 { @at + light.shadow_of(@size * 0.6) }

pub fn draw(edit pass: RenderPass, props: gpu.Buffer<Prop>, light: Light) {
  pass.draw_quads(
    props,
    :alpha,
    prop => Quad.square(prop.at, prop.size * 1.4 + light.pixel),
    (pixel, prop) => {
      offset = (pixel.position_2d() - prop.at) / prop.size
      if prop.is_tent { prop.tent_at(offset, light) } else { prop.crate_at(offset, light) }
    },
  )
}

fn Prop.turned(self, offset: Vec2) -> Vec2 { vec2(offset.dot(@facing), @facing.cross(offset)) }

// A dome with two crossed poles, and a door toward the middle of the camp.
fn Prop.tent_at(self, offset: Vec2, light: Light) -> Rgba {
  local = @turned(offset)
  outline = box(local, Vec2.zero(), vec2(0.6, 0.45)) - 0.42
  seam = light.coverage((abs(abs(local.x) * 0.85 - abs(local.y)) - 0.035) * @size)
  door = light.coverage((abs(local.y) * 1.6 + local.x + 0.55) * @size)
  cloth = @color * (1.0 - max(seam * 0.45, door * 0.75))
  lantern = lamplight * (light.night * max(1.9 - offset.length() * 1.2, 0.0))
  (cloth * (light.on_slope(offset * -0.75, 1.0) + lantern)).with_alpha(
    light.coverage(outline * @size)
  )
}

fn Prop.crate_at(self, offset: Vec2, light: Light) -> Rgba {
  local = @turned(offset)
  strap = light.coverage((abs(abs(local.x) - 0.45) - 0.09) * @size)
  outline = box(local, Vec2.zero(), vec2(0.85, 0.85)) - 0.15
  (@color * (1.0 - strap * 0.6) * light.on_gear()).with_alpha(light.coverage(outline * @size))
}
