// The light that everything is drawn in.
import shading { Rgb, Vec2, Vec3, rgb, saturate, smoothstep, vec2 }

// `toward_sun` is the sun's bearing on the map, and `rise` is how far its rays climb for each cell
// in that direction. `sun` and `sky` are what each gives to level snow. `pixel` is the width of one
// pixel, in cells.
pub data Light { toward_sun: Vec2, rise: F32, sun: Rgb, sky: Rgb, time: F32, pixel: F32 }

pub fn Light.new(time: F32, pixel: F32) -> Light {
  Light {
    toward_sun: vec2(-0.8, -0.6),
    rise: 0.5,
    sun: rgb(0.55, 0.44, 0.26),
    sky: rgb(0.27, 0.41, 0.66),
    time,
    pixel,
  }
}

// The light on ground that climbs by `slope` for each cell, and that sees this much of the sun.
pub fn Light.on_slope(self, slope: Vec2, sunshine: F32) -> Rgb {
  upright = 1.0 / Vec3.of(slope, 1.0).length()
  facing = max(1.0 - slope.dot(@toward_sun) / @rise, 0.0) * upright

  // Slopes that face the sun are held back, or they'd all be the same white.
  @sky * (0.55 + 0.45 * upright) + @sun * (min(facing, 0.6 + facing * 0.4) * sunshine)
}

pub fn Light.on_level(self) -> Rgb { @sky + @sun }

// From the foot of something this tall to the tip of its shadow.
pub fn Light.shadow_of(self, height: F32) -> Vec2 { @toward_sun * (-height / @rise) }

// How much of a pixel is covered by a shape whose edge is this far away. It's negative inside.
pub fn Light.coverage(self, distance: F32) -> F32 { saturate(0.5 - distance / @pixel) }

// Fades out a detail of this size as it becomes too small to see, so that it doesn't shimmer.
pub fn Light.resolves(self, size: F32) -> F32 { smoothstep(0.7, 2.5, size / @pixel) }
