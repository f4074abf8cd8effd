// The light that everything is drawn in.
import math { tau }
import shading { Rgb, Vec2, Vec3, direction, mix, rgb, saturate, smoothstep }

// `toward_sun` is the bearing of the sun, or at night of the moon, and `rise` is how far its rays
// climb for each cell in that direction. `sun` and `sky` are what each gives to level snow. `night`
// runs from 0 to 1. `pixel` is the width of one pixel, in cells.
pub data Light {
  toward_sun: Vec2,
  rise: F32,
  sun: Rgb,
  sky: Rgb,
  night: F32,
  time: F32,
  pixel: F32,
}

pub const lamplight = rgb(1.0, 0.58, 0.16)

// The light passes from each row to the next, and round again.
table Hour       | rise: F32 | night: F32 | sun: Rgb                | sky: Rgb {
  morning        | 0.45      | 0.0        | rgb(0.56, 0.44, 0.27)   | rgb(0.26, 0.4, 0.65)
  forenoon       | 0.55      | 0.0        | rgb(0.55, 0.46, 0.29)   | rgb(0.27, 0.41, 0.66)
  noon           | 0.6       | 0.0        | rgb(0.54, 0.46, 0.3)    | rgb(0.27, 0.42, 0.67)
  afternoon      | 0.42      | 0.0        | rgb(0.59, 0.46, 0.26)   | rgb(0.25, 0.39, 0.65)
  late_afternoon | 0.34      | 0.0        | rgb(0.66, 0.46, 0.22)   | rgb(0.24, 0.36, 0.62)
  golden_hour    | 0.26      | 0.0        | rgb(0.76, 0.42, 0.12)   | rgb(0.22, 0.3, 0.55)
  sunset         | 0.19      | 0.15       | rgb(0.74, 0.3, 0.05)    | rgb(0.16, 0.22, 0.44)
  dusk           | 0.25      | 0.9        | rgb(0.05, 0.04, 0.08)   | rgb(0.04, 0.06, 0.2)
  moonrise       | 0.4       | 1.0        | rgb(0.016, 0.036, 0.07) | rgb(0.006, 0.016, 0.065)
  moonset        | 0.3       | 1.0        | rgb(0.016, 0.036, 0.07) | rgb(0.008, 0.02, 0.08)
  dawn           | 0.2       | 0.3        | rgb(0.46, 0.19, 0.17)   | rgb(0.14, 0.19, 0.42)
  sunrise        | 0.3       | 0.0        | rgb(0.68, 0.42, 0.22)   | rgb(0.23, 0.34, 0.59)
}

const seconds_per_hour: F32 = 30.0

pub fn Light.new(time: F32, pixel: F32) -> Light {
  hours = shading.modulo(time / seconds_per_hour, F32(Hour.all.size))
  number = hours.to_int_clamped(0, Hour.all.size - 1)
  (from, to, blend) =
    (Hour.all[number], Hour.all[(number + 1) % Hour.all.size], hours - F32(number))
  Light {
    toward_sun: direction(2.0 + hours / F32(Hour.all.size) * tau),
    rise: mix(from.rise, to.rise, blend),
    sun: from.sun.mix(to.sun, blend),
    sky: from.sky.mix(to.sky, blend),
    night: mix(from.night, to.night, blend),
    time,
    pixel,
  }
}

// The light on ground that climbs by `slope` for each cell, and that sees this much of the sun.
pub fn Light.on_slope(self, slope: Vec2, sunshine: F32) -> Rgb {
  upright = 1.0 / Vec3.of(slope, 1.0).length()
  facing = max(1.0 - slope.dot(@toward_sun) / max(@rise, 0.3), 0.0) * upright

  // Slopes that face the sun are held back, or they'd all be the same white.
  @sky * ((0.55 + 0.45 * upright) * (0.85 + 0.15 * min(facing, 2.0)))
    + @sun * (min(facing, 0.6 + facing * 0.4) * sunshine)
}

pub fn Light.on_level(self) -> Rgb { @sky + @sun }

// After dark, whatever the climbers carry or handle is lit by their lamps.
pub fn Light.glow(self) -> Rgb { lamplight * (@night * 0.4) }
pub fn Light.on_gear(self) -> Rgb { @on_level() + @glow() }

// From the foot of something this tall to the tip of its shadow.
pub fn Light.shadow_of(self, height: F32) -> Vec2 { @toward_sun * (-height / @rise) }

// How much of a pixel is covered by a shape whose edge is this far away. It's negative inside.
pub fn Light.coverage(self, distance: F32) -> F32 { saturate(0.5 - distance / @pixel) }

// Fades out a detail of this size as it becomes too small to see, so that it doesn't shimmer.
pub fn Light.resolves(self, size: F32) -> F32 { smoothstep(0.7, 2.5, size / @pixel) }
