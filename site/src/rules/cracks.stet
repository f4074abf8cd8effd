// Where the cracks run. They lie across the way between the camps, and never touch each other, so
// there's always a way round on firm ice, however long it is.
import random { Rng }
import shading { Vec2, noise, sin, vec2 }
import ./grid { Cell }
import ./valley { Camp }

const attempts = 1500
const longest = 36
const shortest = 9

// Cracks keep this many cells of firm ice between them.
const clearance = 3

// One row of one crack, which has a snow bridge of its own. `west` and `east` are its first and
// last cells. `top` and `bottom` are its true outline, where it meets the rows above and below.
pub data Span { west: Cell, east: Cell, top: Section, bottom: Section }

// A cut across a crack, from west to east.
pub data Section { middle: Vec2, half_width: F32 }

// A crack is a wavering arc, which is widest in the middle and pointed at its ends.
type Crack { middle: Vec2, length: Int, lean: F32, half_width: F32 }

// Each crack's spans are in order from north to south. The longest cracks are placed first, and
// shorter ones fill the gaps between them.
pub fn scatter(seed: Int) -> List<Span> {
  var rng = random.new(seed), spans = List<Span>()
  var is_taken = List.filled_by(grid.cell_count, cell => is_kept_firm(grid.center(cell)))
  for attempt in 0..attempts {
    length = longest - (longest - shortest) * attempt / attempts
    added = Crack.new(edit rng, length).spans()
    if added.any(span => is_taken[span.west] or is_taken[span.east]) { continue }
    for span in added {
      for cell in grid.around(span.west, clearance) + grid.around(span.east, clearance) {
        is_taken[cell] = true
      }
    }

    spans.extend(added)
  }

  spans
}

fn is_kept_firm(place: Vec2) -> Bool {
  valley.depth_in_islands(place) > -5.0 or Camp.all.any(camp => camp.distance_to(place) < 11.0)
}

fn Crack.new(edit rng: Rng, length: Int) -> Crack {
  middle = vec2(F32(rng.between(26, grid.columns - 26)), F32(rng.between(6, grid.rows - 6)))

  // Ice flows fastest down the middle of a valley, which bows all of its cracks the same way.
  bow = (middle.y / F32(grid.rows) - 0.5) * 0.8
  swirl = (noise(middle * 0.025) - 0.5) * 0.7
  half_width = 0.45 + F32(length) * 0.02 + F32(rng.float()) * 0.35
  Crack { middle, length, lean: bow + swirl, half_width }
}

fn Crack.section(self, y: F32) -> Section {
  along = y - @middle.y
  waver = sin(along * 0.31 + @middle.x) * 0.45 + sin(along * 0.83 + @middle.y) * 0.15
  x = @middle.x + @lean * along + along * along * 0.004 + waver
  to_tip = along / F32(@length / 2)
  Section { middle: vec2(x, y), half_width: @half_width * max(1.0 - to_tip * to_tip, 0.0) }
}

// A span shares a column with the next, so that a diagonal step can't slip between them.
fn Crack.spans(self) -> List<Span> {
  var spans = List<Span>()
  for offset in -(@length / 2)..@length / 2 {
    y = @middle.y + F32(offset)
    (top, bottom) = (@section(y), @section(y + 1.0))
    reach = max(top.half_width - 0.2, 0.0)
    west = grid.nearest_cell(vec2(min(top.middle.x, bottom.middle.x) - reach, y))
    east = grid.nearest_cell(vec2(max(top.middle.x, bottom.middle.x) + reach, y))
    if valley.depth_in_rock(top.middle) < 0.5 { spans.push(Span { west, east, top, bottom }) }
  }

  spans
}

pub fn Span.cells(self) -> List<Cell> { List.filled_by(@east - @west + 1, k => @west + k) }
pub fn Span.middle(self) -> Vec2 { @top.middle.mix(@bottom.middle, 0.5) }
pub fn Span.half_width(self) -> F32 { (@top.half_width + @bottom.half_width) / 2.0 }

// Whether `next` is the following row of the same crack.
pub fn Span.leads_to(self, next: Span) -> Bool { @bottom == next.top }
