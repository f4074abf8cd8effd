// The truth under the snow: how thick each bridge is. A party learns about it one cell at a time,
// by probing that cell or by standing on it.
import shading { noise }
import ./cracks { Span }
import ./grid { Cell }

// A probe goes straight through a bridge that's thinner than this.
pub const sound = 2200
pub const thickest = 12_000

// A bridge that drops leaves a hole this deep, which snow has to fill before it can form again.
pub const deepest = -4500

// A bridge that drops tears its neighbors down with it, as far as it has the force for.
const tearing_force = 24_000
const longest_tear = 7

// At zero or less, the crack is open.
pub type Thickness = Int where deepest <= it <= thickest

// What one party's crossing takes from a bridge.
pub type Wear = Int where 0 < it < sound

// Drifting snow builds a bridge up to `natural`, and no further.
pub data Bridge { thickness: Thickness, natural: Thickness }

// `bridges[k]` covers `spans[k]`, and `span_at` gives each cell's k. A cell with none is firm ice.
pub type Ice {
  pub readonly spans: List<Span>,
  pub readonly bridges: List<Bridge>,
  pub readonly span_at: List<Size?>,
} where bridges.size == spans.size and span_at.size == grid.cell_count
  claim every found in @span_at {
    if found is some(k) { k < @spans.size }
  }
  claim every cell: Cell {
    if @span_at[cell] is some(k) { @spans[k].west <= cell <= @spans[k].east }
  }
  // Firm ice stays firm, and the cracks stay where they are.
  claim every method {
    identical(@span_at, old @span_at) and identical(@spans, old @spans)
  }

pub fn Ice.new(take spans: List<Span>) -> Ice {
  var span_at = List<Size?>.filled(grid.cell_count, none)
  for k, span in spans {
    for cell in span.cells() { span_at[cell] = k }
  }

  bridges = spans.map(span => {
    natural = natural_thickness(span)
    Bridge { thickness: natural, natural }
  })

  Ice { spans, bridges, span_at }
}

// A wide crack has a thin bridge, and parts of the widest have none.
fn natural_thickness(span: Span) -> Thickness {
  weakness = span.half_width() * (1.0 - noise(span.middle() * 0.11)).powi(2)
  (11_000.0 - weakness * 17_000.0).to_int_clamped(deepest, thickest)
}

pub fn Ice.is_firm(self, cell: Cell) -> Bool { @span_at[cell] is none }

// Firm ice counts as the thickest of bridges.
pub fn Ice.thickness(self, cell: Cell) -> Thickness {
  k = @span_at[cell] else return thickest
  @bridges[k].thickness
}

pub fn Ice.is_open(self, cell: Cell) -> Bool { @thickness(cell) <= 0 }

pub fn Ice.is_sound(self, cell: Cell) -> Bool { @thickness(cell) >= sound }

pub spec fn Ice.is_no_thicker_than(self, other: Ice) -> Bool {
  every cell: Cell { @thickness(cell) <= other.thickness(cell) }
}

// What a probe finds.
pub type Footing = firm | sound | weak

pub fn Ice.footing(self, cell: Cell) -> Footing {
  if @is_firm(cell) { :firm } else if @is_sound(cell) { :sound } else { :weak }
}

// Whether a drop at one cell could tear down the bridge at another.
pub spec fn Ice.can_tear(self, from: Cell, to: Cell) -> Bool {
  @span_at[from] is some(one) and @span_at[to] is some(other) and is_in_reach(@spans, one, other)
}

// Two spans are on the same crack, and at most seven rows apart.
spec fn is_in_reach(spans: [Span], one: Int, other: Int) -> Bool {
  (first, last) = (min(one, other), max(one, other))
  0 <= first
    and last < spans.size
    and last - first <= 7
    and every k in first..last { spans[k].leads_to(spans[k + 1]) }
}

spec fn is_torn_only_near(dropped: Int, before: Ice, after: Ice) -> Bool {
  after.bridges.size == before.bridges.size and every k in 0..after.bridges.size {
    (was, now) = (before.bridges[k].thickness, after.bridges[k].thickness)
    now == was or (now < was and is_in_reach(before.spans, dropped, k))
  }
}

// A party crosses a cell.
pub fn Ice.tread(edit self, cell: Cell, wear: Wear) {
  // Every crossing wears a bridge down, or drops it.
  claim if not @is_firm(cell) {
    @is_open(cell) or @thickness(cell) == old @thickness(cell) - wear
  }

  // What a probe would call sound bears the next crossing, though a tear may take it first.
  claim if old @is_sound(cell) { not @is_open(cell) }

  // A crossing mends nothing. It opens other cells only by a drop, and only within a tear's reach.
  claim @is_no_thicker_than(old self)
  claim every other: Cell {
    if @is_open(other) and not old @is_open(other) { @is_open(cell) and @can_tear(cell, other) }
  }

  k = @span_at[cell] else return
  if @bridges[k].thickness > wear {
    @bridges[k].thickness -= wear
  } else {
    @tear(k, 1)
    @tear(k, -1)
    @bridges[k].thickness = deepest
  }
}

// Runs along the crack from a dropped bridge. The hole is shallower toward its ends, so it fills
// from there.
fn Ice.tear(edit self, dropped: Size, direction: Int) {
  proved require direction is 1 | -1
  claim is_torn_only_near(dropped, old self, self)

  var force = tearing_force
  for distance in 1..=longest_tear {
    spec reached = dropped + (distance - 1) * direction

    invariant distance == 1 or is_in_reach(@spans, dropped, reached)

    (last, next) = (dropped + (distance - 1) * direction, dropped + distance * direction)
    if not @are_joined(min(last, next), max(last, next)) { return }
    edit bridge = @bridges[next]
    force -= max(bridge.thickness, 0)
    if force < 0 { return }
    bridge.thickness = min(bridge.thickness, deepest + distance * 450)
  }
}

pub fn Ice.are_joined(self, north: Int, south: Int) -> Bool {
  north >= 0 and south < @spans.size and @spans[north].leads_to(@spans[south])
}

// Wind and frost slowly mend every bridge.
pub fn Ice.drift(edit self, amount: u16) {
  claim (old self).is_no_thicker_than(self)

  for edit bridge in @bridges {
    if bridge.thickness < bridge.natural {
      bridge.thickness = min(bridge.thickness + amount, bridge.natural)
    }
  }
}

pub fn Ice.add_snow(edit self, span: Size, amount: u16) {
  edit bridge = @bridges[span]
  bridge.thickness = min(bridge.thickness + amount, thickest)
}

// Warmth can leave a bridge as thin as paper, but only a climber's weight drops it.
pub fn Ice.thaw(edit self, span: Size, amount: u16) {
  claim every cell: Cell { @is_open(cell) == old @is_open(cell) }

  edit bridge = @bridges[span]
  if bridge.thickness > 0 { bridge.thickness = max(bridge.thickness - amount, 1) }
}
