// Warmth and snowfall. The viewer brings most of both, and now and then a squall blows through.
import shading { Vec2, mix, random, smoothstep, vec2 }
import ./grid { Cell }
import ./ice { Ice }
import ./surface { Surface, ticks_per_second }

// The weather is kept for squares of this many cells on a side.
pub const tile_size = 3
pub const columns = grid.columns / tile_size
pub const rows = grid.rows / tile_size

pub const brush_radius: F32 = 15.0

// What one tick does, at the fullest warmth or in the thickest snowfall.
const thawing: F32 = 120.0
const thickening: F32 = 90.0
const burying: F32 = 14.0

// Squalls come this often, and each takes this long to cross the valley.
const squall_period = 230 * ticks_per_second
const squall_ticks = 40 * ticks_per_second

// `warmth` and `snowfall` run from 0 to 1. `buried` is how many ticks snow has added, in all, to
// the age of the tracks here.
pub data Tile { warmth: F32 = 0.0, snowfall: F32 = 0.0, buried: F32 = 0.0 }
pub Tile is vector

pub type Weather { pub readonly tiles: List<Tile> = List.filled(columns * rows, Tile {}) }

pub fn Weather.new() -> Weather { Weather {} }

pub fn Weather.at(self, place: Vec2) -> Tile {
  column = (place.x / F32(tile_size)).to_int_clamped(0, columns - 1)
  row = (place.y / F32(tile_size)).to_int_clamped(0, rows - 1)
  @tiles[row * columns + column]
}

fn center(tile: Int) -> Vec2 {
  (vec2(F32(tile % columns), F32(tile / columns)) + 0.5) * F32(tile_size)
}

// Each of these drives the other out.
pub fn Weather.warm(edit self, place: Vec2, amount: F32) {
  @brush(place, brush_radius, (edit tile, nearness) => {
    tile.warmth = max(tile.warmth, min(tile.warmth + amount, nearness))
    tile.snowfall = min(tile.snowfall, 1.0 - tile.warmth)
  })
}

pub fn Weather.snow(edit self, place: Vec2, amount: F32, radius: F32 = brush_radius) {
  @brush(place, radius, (edit tile, nearness) => {
    tile.snowfall = max(tile.snowfall, min(tile.snowfall + amount, nearness))
    tile.warmth = min(tile.warmth, 1.0 - tile.snowfall)
  })
}

fn Weather.brush(edit self, place: Vec2, radius: F32, paint: fn(edit Tile, F32)) {
  for k in 0..@tiles.size {
    distance = (center(k) - place).length()
    if distance < radius {
      paint(edit @tiles[k], smoothstep(radius, radius * 0.35, distance))
    }
  }
}

pub fn Weather.tick(edit self, edit glacier: Ice, edit seen: Surface) {
  claim identical(glacier.span_at, old glacier.span_at)

  // No weather opens a bridge.
  claim every cell: Cell {
    if glacier.is_open(cell) { (old glacier).is_open(cell) }
  }

  if squall_at(seen.now) is some(place) { @snow(place, 0.04, radius: 24.0) }
  @work_on_bridges(edit glacier)
  @work_on_surface(edit seen)
}

fn Weather.work_on_bridges(self, edit glacier: Ice) {
  for k in 0..glacier.spans.size {
    tile = @at(glacier.spans[k].middle())
    glacier.thaw(k, whole(tile.warmth * thawing))
    glacier.add_snow(k, whole(tile.snowfall * thickening))
  }
}

fn Weather.work_on_surface(edit self, edit seen: Surface) {
  for k in 0..@tiles.size {
    edit tile = @tiles[k]
    if tile.snowfall > 0.0 { bury(k, edit tile, edit seen) }
    tile.warmth = max(tile.warmth * 0.995 - 0.001, 0.0)
    tile.snowfall = max(tile.snowfall * 0.98 - 0.003, 0.0)
  }
}

fn whole(amount: F32) -> u16 { u16(amount.to_int_clamped(0, 1000)) }

fn bury(number: Int, edit tile: Tile, edit seen: Surface) {
  ticks = whole(tile.snowfall * burying)
  tile.buried += F32(ticks)
  for cell in grid.around(grid.nearest_cell(center(number)), tile_size / 2) {
    seen.bury(cell, ticks)
  }
}

// A squall crosses from the north in the last part of each period.
fn squall_at(now: Int) -> Vec2? {
  ticks_in = now % squall_period - (squall_period - squall_ticks)
  if ticks_in < 0 { return none }
  (done, number) = (F32(ticks_in) / F32(squall_ticks), now / squall_period)
  vec2(30.0 + random(number) * 100.0 + done * 35.0, mix(-24.0, F32(grid.rows) + 24.0, done))
}
