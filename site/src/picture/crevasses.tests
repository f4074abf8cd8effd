import ../rules/fixtures { ice_with_crack }

const noon = Light.new(60.0, 0.02)

// The slices of a crack that has one row for each of these bridges.
fn slices_of(thicknesses: [ice.Thickness]) -> List<Slice> {
  var glacier = ice_with_crack(50, 30, 29 + thicknesses.size, 1)
  for k, thickness in thicknesses {
    if thickness > 0 { glacier.add_snow(k, u16(thickness - 1)) }
  }

  Crevasses.new(glacier).slices(glacier)
}

fn Slice.middle(self) -> Vec2 { @top.middle.mix(@bottom.middle, 0.5) }

fn Slice.is_shown_too_weak(self) -> Bool { @bridge_at(@middle(), noon).rgb() == weak_color }

test "a bridge that one track has worn through is shown as too weak, between strong ones" {
  expect slices_of([11_000, 11_000, 1, 11_000, 11_000]).map(Slice.is_shown_too_weak)
    == [false, false, true, false, false]
}
