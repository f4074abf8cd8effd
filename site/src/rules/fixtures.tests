// Small glaciers, and a party that's alone on one, for the other tests.
import shading { vec2 }
import ./chart { Chart }
import ./cracks { Section, Span }
import ./grid { Cell }
import ./ice { Ice }
import ./navigator { Order }
import ./party { Party }
import ./surface { Surface }

pub fn cell(column: Int, row: Int) -> Cell { grid.cell_at(column, row) else panic("off the grid") }

// Ice with one straight crack, a cell wide, whose bridges all have the same thickness.
pub fn ice_with_crack(column: Int, first_row: Int, last_row: Int, thickness: u16) -> Ice {
  ice_with_bridges(
    List.filled_by(last_row - first_row + 1, k => cell(column, first_row + k)),
    thickness,
  )
}

// Ice that's firm but for these cells, each of which has a bridge of this thickness.
pub fn ice_with_bridges(cells: [Cell], thickness: u16) -> Ice {
  var glacier = Ice.new(cells.map(it => span(grid.column_of(it), grid.row_of(it))))
  for k in 0..glacier.spans.size {
    glacier.thaw(k, ice.thickest)
    glacier.add_snow(k, thickness - 1)
  }

  glacier
}

fn span(column: Int, row: Int) -> Span {
  (west, east) = (cell(column, row), cell(column, row))
  Span { west, east, top: section(column, row), bottom: section(column, row + 1) }
}

fn section(column: Int, row: Int) -> Section {
  Section { middle: vec2(F32(column) + 0.5, F32(row)), half_width: 0.5 }
}

// One party, and all that its turns depend on.
pub data Scene { team: Party, glacier: Ice, seen: Surface, way: Chart, order: Order = :usual }

pub fn Scene.new(take team: Party, take glacier: Ice, take seen: Surface) -> Scene {
  way = Chart.new(seen, team.navigator.route)
  Scene { team, glacier, seen, way }
}

// This leaves the clock as it is.
pub fn Scene.take_turn(edit self) { @team.tick(edit @glacier, edit @seen, @way, @order) }
