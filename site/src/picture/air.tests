import ../rules/weather { Weather }

fn tiles_of(sky: Weather) -> Grid<Tile> {
  var tiles = Grid.filled(weather.columns, weather.rows, Tile {})
  tiles.cells = gpu.Buffer.of(sky.tiles)
  tiles
}

test "warmth at the valley's edge doesn't run on over the mountains" {
  var sky = Weather.new()
  sky.warm(vec2(60.0, 3.0), 1.0)
  expect weather_at(tiles_of(sky), vec2(60.0, 3.0)).warmth == 1.0
  expect weather_at(tiles_of(sky), vec2(60.0, -25.0)).warmth == 0.0
}
