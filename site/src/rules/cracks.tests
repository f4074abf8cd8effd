fn cracked_cells(seed: Int) -> Set<Cell> { Set.of(scatter(seed).flat_map(span => span.cells())) }

// The cells that can be reached from a depot without crossing rock or a crack.
fn firm_ground(cracked: Set<Cell>) -> Set<Cell> {
  var reached = Set<Cell>(), waiting: List<Cell> = [Camp.north_depot.cell()]
  while waiting.pop() is some(cell) {
    if reached.has(cell) or cracked.has(cell) or valley.is_rock(cell) { continue }
    reached.add(cell)
    waiting.extend(grid.around(cell, 1))
  }

  reached
}

test "firm ice joins all of the camps" (seed: u32) {
  reached = firm_ground(cracked_cells(seed))
  expect Camp.all.all(camp => reached.has(camp.cell()))
}

test "every straight way across the valley meets several cracks" {
  cracked = cracked_cells(each(1..4))
  for row in 20..90 { expect cracks_in_row(cracked, row) >= 6 }
}

fn cracks_in_row(cracked: Set<Cell>, row: Int) -> Int {
  var count = 0
  for cell in row * grid.columns..(row + 1) * grid.columns {
    if cracked.has(cell) and not cracked.has(cell - 1) { count += 1 }
  }

  count
}

test "a diagonal step can't slip through a crack" {
  spans = scatter(1)
  for k in 1..spans.size {
    if not spans[k - 1].leads_to(spans[k]) { continue }
    expect spans[k - 1].cells().any(cell => spans[k].cells().has(cell + grid.columns))
  }
}
