import ../rules/fixtures { cell, ice_with_crack }
import ../rules/grid

const noon = Light.new(60.0, 0.02)

// The slices of a crack that has one row for each of these bridges.
fn slices_of(thicknesses: [ice.Thickness]) -> List<Slice> {
  var glacier = ice_with_crack(50, 30, 29 + thicknesses.size, 1)
  for k in 0..thicknesses.size { glacier.tread(cell(50, 30 + k), 1) }
  for k, thickness in thicknesses { glacier.add_snow(k, u16(thickness - ice.deepest)) }
  Crevasses.new(glacier).slices(glacier)
}

fn Slice.middle(self) -> Vec2 { @top.middle.mix(@bottom.middle, 0.5) }

fn Slice.is_shown_too_weak(self) -> Bool { @bridge_at(@middle(), noon).rgb() == weak_color }

test "a bridge that one track has worn through is shown as too weak, between strong ones" {
  expect slices_of([11_000, 11_000, 1, 11_000, 11_000]).map(Slice.is_shown_too_weak)
    == [false, false, true, false, false]
}

type Crack = List<ice.Thickness> where 1 <= it.size <= 12

test "a bridge's color tells of that bridge alone, and is red just if a probe would find it weak" (
  crack: Crack,
) {
  for k, slice in slices_of(crack) {
    if crack[k] <= 0 { continue }
    expect slice.is_shown_too_weak() == (crack[k] < ice.sound)
    alike = slices_of([crack[k]; 3])[1]
    expect slice.bridge_at(slice.middle(), noon) == alike.bridge_at(alike.middle(), noon)
  }
}

fn Slice.is_shown_open(self) -> Bool { (@opening_at(@middle(), noon)?.a else 0.0) > 0.9 }

test "a hole that has filled in, all but one row, can still be seen" {
  expect slices_of([900, 400, -50, 400, 900]).map(Slice.is_shown_open)
    == [false, false, true, false, false]
}

test "a row of a crack is drawn open just if it is" (crack: Crack) {
  expect slices_of(crack).map(Slice.is_shown_open) == crack.map(thickness => thickness <= 0)
}

// For other tests: where the shader paints an open hole, once its bridge has finished falling in.
pub type Blue { rows: List<List<Slice>> }

pub fn Blue.of(glacier: Ice) -> Blue {
  var rows = List.filled(grid.rows, List<Slice>())
  for k, slice in Crevasses.new(glacier).slices(glacier) {
    if slice.gape > 0.0 { rows[grid.row_of(glacier.spans[k].west)].push(slice) }
  }

  Blue { rows }
}

pub fn Blue.covers(self, place: Vec2) -> Bool {
  @rows[grid.row_of(grid.nearest_cell(place))].any(slice => {
    abs(place.x - slice.middle().x) < 4.0 and (slice.opening_at(place, noon)?.a else 0.0) > 0.0
  })
}
