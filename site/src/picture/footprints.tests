import ../world { World }

fn drawn_freshness(shown: World, stride: Stride, tiles: Grid<Tile>) -> F32 {
  view = Camera2d { top_left: Vec2.zero(), size: vec2(1, 1) }
  corner(stride, Vec2.zero(), tiles, view, Light.new(shown.seconds(), 0.1)).1.freshness
}

test "snow wipes the footprints that it falls on, and later ones show on top of it" {
  var shown = World.new(1)
  place = vec2(100.0, 54.0)
  shown.advance(10.0)
  for _ in 0..5 {
    shown.snow(place, 1.0)
    shown.advance(1.0)
  }

  shown.advance(12.0)
  var tiles = Grid.filled(weather.columns, weather.rows, Tile {})
  tiles.cells = gpu.Buffer.of(shown.trip.sky.tiles)
  (early, late) = (shown.strides.batches[5], shown.strides.batches[shown.strides.latest - 1])
  wiped = early.filter(stride => (stride.from - place).length() < 7.0)
  spared = early.filter(stride => (stride.from - place).length() > 20.0)
  fresh = late.filter(stride => (stride.from - place).length() < 10.0)
  expect wiped.size > 0 and wiped.all(stride => drawn_freshness(shown, stride, tiles) == 0.0)
  expect spared.all(stride => 0.6 < drawn_freshness(shown, stride, tiles) < 0.65)
  expect fresh.size > 0 and fresh.all(stride => 0.9 < drawn_freshness(shown, stride, tiles) <= 1.0)
}
