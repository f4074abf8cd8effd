import shading { vec2 }
import ./fixtures { cell, ice_with_crack }

test "a ladder snaps across a crack that's near, and can be found again to lift" {
  var seen = Surface.new()
  glacier = ice_with_crack(50, 30, 60, 100)
  across = Ladder { west: cell(49, 45), east: cell(51, 45) }
  expect site_near(vec2(55.0, 45.5), glacier, seen) == across
  expect site_near(vec2(60.0, 45.5), glacier, seen) is none
  seen.lay(across)
  expect laid_near(vec2(51.0, 46.0), seen) == across
  expect laid_near(vec2(51.0, 49.0), seen) is none
}
