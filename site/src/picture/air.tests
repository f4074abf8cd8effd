import ../rules/weather { Weather }

fn tiles_of(sky: Weather) -> Grid<Tile> {
  var tiles = Grid.filled(weather.columns, weather.rows, Tile {})
  tiles.cells = gpu.Buffer.of(sky.tiles)
  tiles
}

test "warmth at the valley's edge doesn't run on over the mountains" {
  var sky = Weather.new()
  sky.warm(vec2(60.0, 3.0), 1.0)
  expect weather_at(tiles_of(sky), vec2(60.0, 3.0)).warmth == 1.0
  expect weather_at(tiles_of(sky), vec2(60.0, -25.0)).warmth == 0.0
}

// The places go well beyond the scenery on every side, as a view that has backed away does.
test "weather is drawn where it was brought, and nowhere far from there" (brushed: grid.Cell) {
  var warm = Weather.new(), snowy = Weather.new()
  middle = grid.center(brushed)
  warm.warm(middle, 1.0)
  snowy.snow(middle, 1.0)
  (warm_tiles, snowy_tiles) = (tiles_of(warm), tiles_of(snowy))
  expect weather_at(warm_tiles, middle).warmth > 0.99
  expect weather_at(snowy_tiles, middle).snowfall > 0.99
  for x in -60..260 by 7 {
    for y in -60..170 by 7 {
      place = vec2(F32(x), F32(y))
      if (place - middle).length() < 25.0 { continue }
      expect weather_at(warm_tiles, place).warmth == 0.0
      expect weather_at(snowy_tiles, place).snowfall == 0.0
    }
  }
}
