// The squares of snow that the rules are played on. A cell is one unit wide in the picture too.
import shading { Vec2, vec2 }

pub const columns = 192
pub const rows = 108
pub const cell_count = columns * rows

pub type Cell = Int where 0 <= it < cell_count

// A way to a neighboring cell. `length` is in tenths of a cell.
pub data Bearing { east: Int, south: Int, length: Int }

// Straight ways and diagonal ones alternate.
pub const bearings: [Bearing; 8] = [
  Bearing { east: 1, south: 0, length: 10 },
  Bearing { east: 1, south: 1, length: 14 },
  Bearing { east: 0, south: 1, length: 10 },
  Bearing { east: -1, south: 1, length: 14 },
  Bearing { east: -1, south: 0, length: 10 },
  Bearing { east: -1, south: -1, length: 14 },
  Bearing { east: 0, south: -1, length: 10 },
  Bearing { east: 1, south: -1, length: 14 },
]

pub fn column_of(cell: Cell) -> Int { cell % columns }
pub fn row_of(cell: Cell) -> Int { cell / columns }

pub fn cell_at(column: Int, row: Int) -> Cell? {
  if 0 <= column < columns and 0 <= row < rows { row * columns + column } else { none }
}

pub fn neighbor(cell: Cell, bearing: Bearing) -> Cell? {
  cell_at(column_of(cell) + bearing.east, row_of(cell) + bearing.south)
}

// They share a side or a corner.
pub spec fn are_adjacent(one: Cell, other: Cell) -> Bool {
  one != other
    and -1 <= column_of(one) - column_of(other) <= 1
    and -1 <= row_of(one) - row_of(other) <= 1
}

pub fn is_on_rim(cell: Cell) -> Bool {
  not (0 < column_of(cell) < columns - 1 and 0 < row_of(cell) < rows - 1)
}

pub fn center(cell: Cell) -> Vec2 { vec2(F32(column_of(cell)) + 0.5, F32(row_of(cell)) + 0.5) }

// The cell that holds a place, or the nearest one if the place is off the grid.
pub fn nearest_cell(place: Vec2) -> Cell {
  place.y.to_int_clamped(0, rows - 1) * columns + place.x.to_int_clamped(0, columns - 1)
}

// The square of cells that are at most `reach` columns and rows from this one.
pub fn around(cell: Cell, reach: Int) -> List<Cell> {
  var cells = List<Cell>()
  for south in -reach..=reach {
    for east in -reach..=reach {
      if cell_at(column_of(cell) + east, row_of(cell) + south) is some(near) { cells.push(near) }
    }
  }

  cells
}

test "a cell holds its own center" (cell: Cell) { expect nearest_cell(center(cell)) == cell }

test "the grid doesn't wrap around at its edges" {
  expect neighbor(columns - 1, bearings[0]) is none
  expect around(0, 1) == [0, 1, columns, columns + 1]
}
