// The color of the snow and the rock.
import graphics { Texture }
import shading { Camera2d, Rgb, Rgba, Vec2, abs, noise, rgb, rgba, saturate, smoothstep, vec2 }
import ./light { Light, lamplight }
import ./terrain { look_up, reflected, turned }

const snow = rgb(0.93, 0.95, 0.98)
const wet_snow = rgb(1.2, 0.84, 0.66)
const thin_snow = rgb(0.45, 0.74, 0.96)
const packed_snow = rgb(0.3, 0.45, 0.74)
const dark_rock = rgb(0.035, 0.045, 0.075)
const pale_rock = rgb(0.25, 0.23, 0.25)

// Whatever marks the snow is first added up in one texture, which has a channel for each kind.
pub fn tread(amount: F32) -> Rgba { rgba(amount, 0.0, 0.0, 0.0) }
pub fn shadow(amount: F32) -> Rgba { rgba(0.0, amount, 0.0, 0.0) }
pub fn lamp(amount: F32) -> Rgba { rgba(0.0, 0.0, 0.0, amount) }
pub fn sag(amount: F32) -> Rgba { rgba(0.0, 0.0, amount, 0.0) }

pub fn color_at(
  place: Vec2,
  land: Texture,
  sunshine: Texture,
  marks: Texture,
  view: Camera2d,
  light: Light,
) -> Rgb {
  (ground, sky) = (look_up(land, reflected(place)), look_up(sunshine, reflected(place)))
  (sun, warmth) = (sky.r, sky.g)

  // Small bumps are lit by comparing the height here with that a little way toward the sun.
  step = max(light.pixel, 0.03)
  sunward = place + light.toward_sun * step
  here = marks.sample((place - view.top_left) / view.size)
  there = marks.sample((sunward - view.top_left) / view.size)
  climb = ripples(sunward, light) - dent(there) - ripples(place, light) + dent(here)
  lit = light.on_slope(
    ground.rg() + light.toward_sun * (climb / step),
    sun * saturate(1.0 - here.g),
  )
    + lamplight * (
      here.a / (here.a + 1.0) * 1.7 * saturate(1.0 + climb / step) + warmth * light.night * 0.25
    )
  color = snow
      .mix(wet_snow, warmth)
      .mix(thin_snow, here.b * (0.45 + warmth * 0.5))
      .mix(packed_snow, trodden(here))
    * lit
  if ground.a < -5.5 { color } else { with_rock(color, place, ground, sun, light) }
}

// However many parties use a track, it only gets so deep.
fn trodden(marks: Rgba) -> F32 { marks.r / (marks.r + 0.8) }

fn dent(marks: Rgba) -> F32 { marks.b * 0.22 + trodden(marks) * 0.09 }

// The height of the small ridges that the wind carves.
fn ripples(place: Vec2, light: Light) -> F32 {
  downwind = place.rotate(vec2(0.9, 0.44))
  dunes = noise(downwind * vec2(0.16, 0.6))
  ridges = noise(downwind * vec2(0.7, 2.6) + dunes * 2.5)
  grit = noise(turned(place) * 9.0)
  dunes * 0.13 + ridges * dunes * 0.05 * light.resolves(0.35) + grit * 0.004 * light.resolves(0.1)
}

// Snow lies on the ledges and in the gullies, and slides off the rest. Stones lie along the foot.
fn with_rock(snowy: Rgb, place: Vec2, ground: Rgba, sun: F32, light: Light) -> Rgb {
  rough = roughness(place, light)
  steepness = ground.rg().length() + (rough - 0.5) * 0.8 + smoothstep(4.0, 0.0, ground.a) * 0.4
  cliff = min(ground.a * 0.4 + rough - 0.55, steepness - 0.85)
  stones = noise(turned(place) * 2.4) * noise(place * 0.5) - 0.68 + min(ground.a, 0.0) * 0.06
  bare = light.coverage(-max(cliff, stones) * 0.6)
  facets = (roughness(place + light.toward_sun * 0.06, light) - rough) * 14.0
  strata = noise(vec2(ground.b * 1.3, place.x * 0.06)) * 0.4 + rough * 0.6
  rock = dark_rock.mix(pale_rock, strata)
    * light.on_slope(ground.rg() * 0.6 + light.toward_sun * facets, sun)
  snowy.mix(rock, bare)
}

fn roughness(place: Vec2, light: Light) -> F32 {
  coarse = abs(noise(turned(place) * 0.7) * 2.0 - 1.0)
  medium = abs(noise(place * 1.9 + coarse) * 2.0 - 1.0)
  fine = (noise(turned(place) * 6.0) - 0.5) * light.resolves(0.15)
  0.8 - coarse * 0.5 - medium * 0.22 + fine * 0.07
}
