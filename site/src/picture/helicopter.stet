// The helicopter, which comes in from the west, hovers over a depot's crates, and leaves again.
import gpu
import graphics { RenderPass }
import shading { Quad, Rgba, Vec2, abs, direction, mix, rgb, smoothstep, vec2 }
import ../rules/airlift { Airlift }
import ./climbers { pack_color }
import ./ground
import ./light { Light }
import ./shapes { box, circle, over, segment }

const paint = rgb(0.8, 0.02, 0.03)
const glass = rgb(0.02, 0.08, 0.16)
const metal = rgb(0.03, 0.035, 0.045)
const rotor_radius: F32 = 2.7

pub data Helicopter { at: Vec2, facing: Vec2, altitude: F32, has_load: Bool }

// There's one while a flight is under way, and otherwise none.
pub fn gather(flight: Airlift, blend: F32) -> List<Helicopter> {
  :flying(depot, ticks) = flight else return []
  done = (F32(ticks) + blend) / F32(airlift.flight_ticks)
  (coming, going) = (smoothstep(0.44, 0.0, done), smoothstep(0.58, 1.0, done))
  pad = depot.place() - vec2(5.5, 0.0)
  at = pad
    + vec2(-16.0 * coming * coming, 40.0 * coming)
    + vec2(-16.0 * going * going, -40.0 * going)
  facing = direction(-1.57 + coming * 0.7 - going * 0.7)
  [Helicopter { at, facing, altitude: 1.0 + (coming + going) * 4.0, has_load: done < 0.5 }]
}

pub fn shade(edit pass: RenderPass, flying: gpu.Buffer<Helicopter>, light: Light) {
  pass.draw_quads(
    flying,
    :sum,
    it => Quad.square(it.at + light.shadow_of(it.altitude), 4.5),
    (pixel, it) => {
      local = it.local(pixel.position_2d() - light.shadow_of(it.altitude))
      ground.shadow(
        smoothstep(0.2, -0.2, hull(local)) * 0.9
          + smoothstep(0.2, -0.2, local.length() - rotor_radius) * 0.15
      )
    },
  )
}

pub fn draw(edit pass: RenderPass, flying: gpu.Buffer<Helicopter>, light: Light) {
  pass.draw_quads(
    flying,
    :premultiplied,
    it => Quad.square(it.at, 4.5),
    (pixel, it) => it.color_at(pixel.position_2d(), light),
  )
}

// x runs forward from the mast.
fn Helicopter.local(self, place: Vec2) -> Vec2 {
  vec2((place - @at).dot(@facing), @facing.cross(place - @at))
}

fn hull(local: Vec2) -> F32 {
  cabin = segment(local, vec2(-0.5, 0.0), vec2(0.7, 0.0), 0.58)
  boom = segment(local, Vec2.zero(), vec2(-3.3, 0.0), mix(0.24, 0.08, -local.x / 3.3))
  min(min(cabin, boom), box(local, vec2(-2.8, 0.0), vec2(0.12, 0.5)))
}

fn Helicopter.color_at(self, place: Vec2, light: Light) -> Rgba {
  local = @local(place)
  sling = if @has_load { box(local, vec2(-1.3, 0.6), vec2(0.55, 0.55)) - 0.1 } else { 9.0 }
  skids = box(vec2(local.x, abs(local.y)), vec2(0.1, 0.75), vec2(1.0, 0.045))
  windshield = max(circle(local, vec2(0.7, 0.0), 0.48), 0.6 - local.x)
  lit = light.on_slope(@facing.perpendicular() * -local.y, 1.0) + light.glow()
  var color = over(shading.transparent, pack_color * light.on_gear(), light.coverage(sling))
  color = over(color, metal, light.coverage(skids))
  color = over(color, paint * lit, light.coverage(hull(local)))
  color = over(color, glass * lit, light.coverage(windshield))

  // The blades are a blur, with a darker streak where each one is.
  streak = abs(local.normalize_or_zero().dot(direction(light.time * 17.0))).powi(40)
  over(color, metal, light.coverage(local.length() - rotor_radius) * (0.12 + streak * 0.5))
}
