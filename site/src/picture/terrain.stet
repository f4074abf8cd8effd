// The shape of the snowfield and the mountains round it, and the shadows that they cast.
import graphics { Frame, Grid, Texture }
import shading { Rgba, Vec2, abs, noise, rgb, rgba, saturate, smoothstep, vec2 }
import ../camera { scenery }
import ../rules/valley
import ../rules/weather { Tile }
import ./air
import ./light { Light }

// The survey has this many pixels to a cell.
const detail: F32 = 6.0

// Each pixel has the ground's slope in red and green, its height in blue, and its depth in the rock
// in alpha. The slope is kept because heights in 16 bits are too coarse to give it.
pub fn survey() -> Texture {
  map = graphics.create_writable_texture(
    (scenery.size.x * detail).to_int_clamped(1, 4096),
    (scenery.size.y * detail).to_int_clamped(1, 4096),
  )
  map.fill((x, y) => survey_at(scenery.top_left + vec2(F32(x) + 0.5, F32(y) + 0.5) / detail))
  map
}

fn survey_at(place: Vec2) -> Rgba {
  (here, step) = (height(place), F32(0.15))
  slope =
    vec2(height(place + vec2(step, 0.0)) - here, height(place + vec2(0.0, step)) - here) / step
  rgba(slope.x, slope.y, here, valley.depth_in_rock(place))
}

fn height(place: Vec2) -> F32 {
  swells = noise(place * vec2(0.035, 0.022)) * 5.5 + noise(turned(place) * 0.085) * 1.5
  depth = valley.depth_in_rock(place)
  bank = smoothstep(-9.0, 3.0, depth).powi(2) * 1.6
  swells + bank + max(depth, 0.0) * 0.22 + crags(place) * smoothstep(-2.0, 8.0, depth)
}

// Sharp ridges, with smaller ones along their crests and smooth gullies between them.
fn crags(place: Vec2) -> F32 {
  var sum: F32 = 0.0, size: F32 = 6.5, at = turned(place) * 0.085 + noise(place * 0.09) * 0.7
  for _ in 0..5 {
    ridge = (1.0 - abs(noise(at) * 2.0 - 1.0)).powi(2)
    sum += ridge * size
    (size, at) = (size * (0.2 + ridge * 0.26), turned(at) * 2.2)
  }

  sum
}

// Turning each layer of noise hides the grid that it's made on.
pub fn turned(place: Vec2) -> Vec2 { place.rotate(vec2(0.8, 0.6)) }

pub fn look_up(map: Texture, place: Vec2) -> Rgba {
  map.sample((place - scenery.top_left) / scenery.size)
}

// The survey ends with the scenery. What's beyond is its reflection, which is soon lost in cloud.
pub fn reflected(place: Vec2) -> Vec2 {
  place.max(scenery.top_left).min(scenery.top_left + scenery.size) * 2.0 - place
}

// A map of how much sun gets past the mountains and the clouds, in red, and of the warmth in green.
pub fn sunshine(edit frame: Frame, land: Texture, tiles: Grid<Tile>, light: Light) -> Texture {
  frame.render_to_texture(384, 336, shading.transparent, (edit pass) => {
    pass.camera = scenery
    pass.fill(pixel => {
      here = air.weather_at(tiles, pixel.position_2d())
      sun = shading.mix(sunshine_at(pixel.position_2d(), land, light), 1.0, here.warmth)
      rgb(sun * (1.0 - here.snowfall.sqrt() * 0.85), here.warmth, 0.0)
    })
  })
}

fn sunshine_at(place: Vec2, land: Texture, light: Light) -> F32 {
  ground = look_up(land, place).b
  var open: F32 = 1.0
  for k in 1..13 {
    distance = F32(k) * (0.6 + F32(k) * 0.15)
    ray = ground + distance * light.rise + 0.2
    open =
      min(open, (ray - look_up(land, place + light.toward_sun * distance).b) * 9.0 / distance + 0.5)
  }

  drifted = place * 0.02 - vec2(0.011, 0.004) * light.time
  cloud = smoothstep(0.58, 0.85, noise(drifted) * 0.7 + noise(turned(drifted) * 3.1) * 0.3)
  saturate(open) * (1.0 - cloud * 0.5)
}
