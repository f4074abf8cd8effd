// The furrow that a rope team leaves, and the boot prints in it.
import gpu
import shading { Quad, Vec2, abs, fract, mix, saturate, smoothstep, vec2 }
import ../rules/surface
import ../trail { Stride, Trail }
import ./light { Light }

const half_width: F32 = 0.24

// The trail's batches, on the GPU. Those before `settled` won't change.
pub type Footprints { pub readonly batches: Map<Int, gpu.Buffer<Stride>> = Map(), settled: Int = 0 }

pub fn Footprints.new() -> Footprints { Footprints {} }

pub fn Footprints.follow(edit self, log: Trail) {
  @batches.retain((number, _) => log.batches.has(number))
  for number, strides in log.batches {
    if number >= @settled { @batches[number] = gpu.Buffer.of(strides) }
  }

  @settled = log.latest
}

// Each stride fades into the next, over a quarter of its length at each end.
pub fn quad(stride: Stride, light: Light) -> Quad {
  half = (stride.to - stride.from) / 2.0
  Quad {
    center: stride.from + half,
    across: half * 1.5,
    down: half.perpendicular().normalize_or_zero() * (half_width + light.pixel),
  }
}

// How deeply the snow is trodden, at a point of that quad.
pub fn depth_at(stride: Stride, uv: Vec2, light: Light) -> F32 {
  (along, across) = (uv.x * 1.5 - 0.25, (uv.y * 2.0 - 1.0) * (half_width + light.pixel))
  furrow = smoothstep(
    half_width + light.pixel * 0.7,
    half_width * 0.3 - light.pixel * 0.7,
    abs(across),
  ) * saturate(1.5 - abs(along - 0.5) * 2.0)
  boot =
    vec2((fract(along * 2.0) - 0.5) * 0.31, across - (if along < 0.5 { -0.075 } else { 0.075 }))
  print =
    smoothstep(0.065, 0.035, (boot * vec2(0.6, 1.0)).length()) * shading.step(abs(along - 0.5), 0.5)

  age = light.time * F32(surface.ticks_per_second) - stride.made_at
  freshness = saturate(1.0 - age / F32(surface.track_life))
  sharpness = light.resolves(0.08) * freshness
  (furrow * mix(0.42, 0.22, sharpness) + print * 0.75 * sharpness) * freshness
}
