// The furrow that a rope team leaves, and the boot prints in it.
import gpu
import graphics { Grid, RenderPass }
import shading { Camera2d, Vec2, Vec4, abs, fract, mix, saturate, smoothstep, vec2 }
import ../rules/surface
import ../rules/weather { Tile }
import ../trail { Stride, Trail }
import ./ground
import ./light { Light }

const half_width: F32 = 0.24

// The trail's batches, on the GPU. Those before `settled` won't change.
pub type Footprints { pub readonly batches: Map<Int, gpu.Buffer<Stride>> = Map(), settled: Int = 0 }

pub fn Footprints.new() -> Footprints { Footprints {} }

pub fn Footprints.follow(edit self, log: Trail) {
  @batches.retain((number, _) => log.batches.has(number))
  for number, strides in log.batches {
    if number >= @settled { @batches[number] = gpu.Buffer.of(strides) }
  }

  @settled = log.latest
}

// The strides are drawn as one long list of triangles. There are some 80,000, and a GPU is slow at
// that many instances of one quad.
pub fn Footprints.draw(self, edit pass: RenderPass, tiles: Grid<Tile>, light: Light) {
  view = pass.camera
  for _, strides in @batches {
    pass.draw(
      :triangles,
      strides.size * 6,
      1,
      :sum,
      (number, _) => corner(
        strides.items()[number / 6],
        quad_corners[number % 6],
        tiles,
        view,
        light,
      ),
      (_, point, _) => ground.tread(depth_at(point, light)),
    )
  }
}

const quad_corners: [Vec2; 6] = [
  vec2(0, -1), vec2(1, -1), vec2(0, 1), vec2(0, 1), vec2(1, -1), vec2(1, 1),
]

// `along` runs from 0 to 1 over a stride, and `across` is in cells from its middle.
data Point { along: F32, across: F32, freshness: F32 }

// Each stride fades into the next, so it's drawn a quarter longer at each end.
fn corner(
  stride: Stride,
  which: Vec2,
  tiles: Grid<Tile>,
  view: Camera2d,
  light: Light,
) -> (Vec4, Point) {
  (along, across) = (which.x * 1.5 - 0.25, which.y * (half_width + light.pixel))
  sideways = (stride.to - stride.from).perpendicular().normalize_or_zero()
  tile = stride.from / F32(weather.tile_size)
  buried = tiles.at(tile.x.to_int_clamped(0, 1000), tile.y.to_int_clamped(0, 1000)).buried
  age = light.time * F32(surface.ticks_per_second) + buried - stride.made_at
  freshness = saturate(1.0 - age / F32(surface.track_life))
  (
    view.project(stride.from.mix(stride.to, along) + sideways * across),
    Point { along, across, freshness },
  )
}

fn depth_at(point: Point, light: Light) -> F32 {
  Point { along, across, freshness } = point
  furrow = smoothstep(
    half_width + light.pixel * 0.7,
    half_width * 0.3 - light.pixel * 0.7,
    abs(across),
  ) * saturate(1.5 - abs(along - 0.5) * 2.0)
  boot =
    vec2((fract(along * 2.0) - 0.5) * 0.31, across - (if along < 0.5 { -0.075 } else { 0.075 }))
  print =
    smoothstep(0.065, 0.035, (boot * vec2(0.6, 1.0)).length()) * shading.step(abs(along - 0.5), 0.5)

  sharpness = light.resolves(0.08) * freshness
  (furrow * mix(0.42, 0.22, sharpness) + print * 0.75 * sharpness) * freshness
}
