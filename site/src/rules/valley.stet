// What never changes: the walls of the valley, its islands of rock, and the camps.
import shading { Vec2, noise, sin, smoothstep, vec2 }
import ./grid { Cell }

// Packs wait at the depots in the west, and are delivered to the high camps in the east.
pub table Camp | title: Str    | column: Int | row: Int | is_depot: Bool {
  north_depot  | "North Depot" | 11          | 36       | true
  south_depot  | "South Depot" | 12          | 74       | true
  col_camp     | "Col Camp"    | 179         | 27       | false
  dome_camp    | "Dome Camp"   | 182         | 55       | false
  ridge_camp   | "Ridge Camp"  | 178         | 82       | false
}

// The snow within this distance of a camp's middle is trodden flat, and needs no probing.
pub const camp_radius: F32 = 4.5

pub fn Camp.place(self) -> Vec2 { vec2(F32(@column) + 0.5, F32(@row) + 0.5) }
pub fn Camp.cell(self) -> Cell { grid.nearest_cell(@place()) }
pub fn Camp.distance_to(self, place: Vec2) -> F32 { (place - @place()).length() }

// Whether a party on this cell is near enough to the camp's middle to hand packs in or take them.
pub fn Camp.is_reached_at(self, cell: Cell) -> Bool {
  (grid.column_of(cell) - @column).abs() <= 1 and (grid.row_of(cell) - @row).abs() <= 1
}

// Roughly how far inside the rock a place is. It's negative on the snow. The shaders call this too,
// so the rock that's drawn is the rock that climbers avoid.
pub fn depth_in_rock(place: Vec2) -> F32 {
  north = 8.0 + sin(place.x * 0.045 + 2.2) * 3.5 - place.y
  south = place.y - 100.0 - sin(place.x * 0.038 + 0.4) * 3.5
  ragged = noise(place * 0.11) * 5.0 + noise(place * 0.37) * 2.0 - 3.5
  max(max(north, south), depth_in_islands(place)) + ragged
}

pub fn depth_in_islands(place: Vec2) -> F32 {
  large = 5.0 - ((place - vec2(74.0, 41.0)) * vec2(0.6, 1.0)).length()
  small = 4.0 - ((place - vec2(126.0, 70.0)) * vec2(0.6, 1.0)).length()
  max(large, small)
}

// Climbers keep a little way clear of the rock, so that none is drawn on it.
// The rim of the grid counts as rock too.
pub fn is_rock(cell: Cell) -> Bool {
  grid.is_on_rim(cell) or depth_in_rock(grid.center(cell)) > -0.8
}

// How deep and soft the snow lies, from 0 to 100. Trails wind between the drifts.
pub fn softness(cell: Cell) -> Int {
  (smoothstep(0.3, 0.75, noise(grid.center(cell) * 0.14)) * 100.0).to_int_clamped(0, 100)
}

test "a camp is reached within a cell and a half of where it's drawn" {
  camp = Camp.all[each(0..Camp.all.size)]
  for cell in 0..grid.cell_count {
    expect camp.is_reached_at(cell) == (camp.distance_to(grid.center(cell)) < 1.5)
  }
}

test "every camp is on the snow" {
  for camp in Camp.all { expect not grid.around(camp.cell(), 5).any(is_rock) }
}
