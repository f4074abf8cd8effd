// What's drawn over everything else: falling snow, the haze of a warmed slope, the cloud round the
// scenery, and the brush's ring.
import gpu
import graphics { Grid, RenderPass }
import shading { Rgba, Vec2, abs, floor, noise, random, rgb, saturate, sin, smoothstep, vec2 }
import ../camera { scenery }
import ../rules/grid
import ../rules/weather { Tile }
import ./light { Light }
import ./shapes { box, over }
import ./terrain

const warm_haze = rgb(1.1, 0.5, 0.25)
const ring_color = rgb(0.02, 0.06, 0.16)

// The weather at a place, blended between tiles. They end with the valley, so it fades beyond that.
pub fn weather_at(tiles: Grid<Tile>, place: Vec2) -> Tile {
  size = vec2(F32(grid.columns), F32(grid.rows))
  beyond = box(place, size / 2.0, size / 2.0)
  tiles.sample(place / size, (a, b, t) => a + (b - a) * t) * smoothstep(5.0, 0.0, beyond)
}

// The outline of what a touch would reach.
pub data Ring { center: Vec2, radius: F32 }

pub fn draw(edit pass: RenderPass, tiles: Grid<Tile>, light: Light) {
  flake_scale = 36.0 / pass.camera.size.y
  pass.fill_with_alpha(:premultiplied, pixel => {
    place = pixel.position_2d()
    here = weather_at(tiles, place)
    haze = (warm_haze * light.on_level()).opaque() * (here.warmth * shimmer(place, light))
    if here.snowfall < 0.004 {
      haze
    } else {
      with_snow(haze, place, flake_scale, here.snowfall, light)
    }
  })
}

fn shimmer(place: Vec2, light: Light) -> F32 {
  0.06
    + 0.12 * noise(
      place * 0.35 + vec2(sin(place.y * 0.5 + light.time * 1.5) * 0.3, light.time * 0.5)
    )
}

// Flakes keep their size on the screen, whatever the zoom, as if they fell just below the viewer.
fn with_snow(below: Rgba, place: Vec2, flake_scale: F32, snowfall: F32, light: Light) -> Rgba {
  blown = place * 0.13 - vec2(0.35, 0.12) * light.time
  mist = noise(blown) * 0.65 + noise(blown * 2.7 + light.time * 0.2) * 0.35
  var color = over(below, light.on_level() * 0.9, snowfall * smoothstep(0.25, 0.9, mist) * 0.5)
  for layer in 1..4 {
    depth = F32(layer)
    at = place * flake_scale * (0.5 + depth * 0.6) - vec2(2.2 + sin(depth * 5.0), 1.4) * light.time
    color =
      over(color, light.on_level() * 1.3 + light.night * 0.3, flake(at + depth * 17.0, snowfall))
  }

  color
}

// Each square of the plane has at most one flake, and more of them do as the snow thickens.
fn flake(at: Vec2, snowfall: F32) -> F32 {
  square = at.map(floor)
  seed = square.x.to_int_clamped(-1_000_000, 1_000_000) * 3
    + (square.y.to_int_clamped(-1_000_000, 1_000_000) % 1000) * 7919
  center = square + 0.2 + vec2(random(seed), random(seed + 1)) * 0.6
  smoothstep(0.13, 0.05, (at - center).length())
    * saturate((snowfall * 1.3 - random(seed + 2)) * 6.0)
}

// Only a view that goes beyond the scenery has any of this in it.
pub fn draw_cloud(edit pass: RenderPass, light: Light) {
  corner = pass.camera.top_left - scenery.top_left
  spare = (corner + pass.camera.size - scenery.size).max(-corner)
  if max(spare.x, spare.y) < 0.01 { return }
  pass.fill_with_alpha(:premultiplied, pixel => {
    place = pixel.position_2d()
    beyond = (place - terrain.reflected(place)).length() / 2.0
    drifted = terrain.turned(place) * 0.03 - vec2(0.011, 0.004) * light.time
    billows = noise(drifted) * 0.55 + noise(drifted * 2.3) * 0.3 + noise(drifted * 5.9) * 0.15
    (light.sky + light.sun * (0.25 + billows * 0.85)).opaque()
      * smoothstep(0.0, 26.0 - billows * 20.0, beyond)
  })
}

pub fn draw_ring(edit pass: RenderPass, ring: Ring, light: Light) {
  pass.draw_quads(
    gpu.Buffer.of([ring]),
    :premultiplied,
    it => shading.Quad.square(it.center, it.radius + light.pixel * 4.0),
    (pixel, it) => {
      away = abs((pixel.position_2d() - it.center).length() - it.radius)
      edge = shading.white.opaque() * (light.coverage(away - light.pixel * 1.8) * 0.5)
      over(edge, ring_color, light.coverage(away - light.pixel * 0.6) * 0.8)
    },
  )
}
