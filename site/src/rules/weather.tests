import ./fixtures { cell, ice_with_crack }

const near = cell(50, 40)
const far = cell(50, 70)

// A long crack, with a track and a flag both under the brush and well outside it.
type Scene { sky: Weather, glacier: Ice, seen: Surface }

fn Scene.new() -> Scene {
  var seen = Surface.new()
  for spot in [near, far] {
    seen.leave_track(spot)
    seen.plant(:warning, spot, spot - 1)
  }

  Scene { sky: Weather.new(), glacier: ice_with_crack(50, 30, 80, 5000), seen }
}

fn Scene.run(edit self, seconds: Int, brush: fn(edit Weather)) {
  for _ in 0..seconds * ticks_per_second {
    brush(edit @sky)
    @sky.tick(edit @glacier, edit @seen)
  }
}

test "warmth thins the bridges under it without opening them, and then fades" {
  var scene = Scene.new()
  scene.run(10, (edit sky) => sky.warm(grid.center(near), 0.3))
  expect scene.glacier.thickness(near) == 1
  expect scene.glacier.thickness(far) == 5000
  expect scene.seen.freshness(near) == 100
  scene.run(60, (edit _) => {})
  expect scene.sky.tiles.all(tile => tile.warmth == 0.0)
}

test "snowfall thickens bridges, and buries tracks and flags" {
  var scene = Scene.new()
  scene.run(10, (edit sky) => sky.snow(grid.center(near), 0.3))
  scene.seen.tick()
  expect scene.glacier.thickness(near) == ice.thickest
  expect scene.seen.freshness(near) == 0
  expect scene.seen.flags.keys() == [far]
  expect scene.glacier.thickness(far) == 5000
  expect F32(scene.seen.track_age(near)) == 1.0 + scene.sky.at(grid.center(near)).buried
}

test "a short snowfall hides a hole under a bridge that won't bear anyone" {
  var scene = Scene.new()
  for _ in 0..3 { scene.glacier.tread(near, 2000) }
  scene.run(6, (edit sky) => sky.snow(grid.center(near), 1.0))
  expect not scene.glacier.is_open(near) and not scene.glacier.is_sound(near)
}

test "a squall crosses the whole valley, and then there's a long calm" {
  expect squall_at(squall_period - squall_ticks - 1) is none
  expect (squall_at(squall_period - squall_ticks)?.y else 0.0) < 0.0
  expect (squall_at(squall_period - 1)?.y else 0.0) > F32(grid.rows)
  expect squall_at(squall_period) is none
}
