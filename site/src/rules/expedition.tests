import ./grid

// Returns the longest that any party went without reaching a camp, in seconds.
fn Expedition.run(edit self, seconds: Int) -> ignorable Int {
  var left_camp_at = List.filled(party_count, @seen.now), longest = 0
  for _ in 0..seconds * ticks_per_second {
    @tick()
    for k, team in @parties {
      if team.task == :resting { left_camp_at[k] = @seen.now }
      longest = max(longest, @seen.now - left_camp_at[k])
    }
  }

  longest / ticks_per_second
}

test "parties keep crossing, falling and being rescued, and none gets stuck" {
  set_time_limit(3m)

  var trip = Expedition.new(each(1, 2))
  expect trip.run(480) < 400
  expect trip.books.delivered.sum() > 1200
  expect trip.rescues > 50
  expect trip.carried()
    == trip.books.supplied - trip.books.waiting.sum() - trip.books.delivered.sum()

  // What's seen of the holes is true.
  for cell in 0..grid.cell_count {
    if trip.seen.ground[cell] == :rock { continue }
    expect trip.seen.is_blocked(cell) == trip.glacier.is_open(cell)
  }
}

test "the tracks form several strands, and most parties are following one" {
  set_time_limit(3m)

  var trip = Expedition.new(1)
  trip.run(200)
  for column in [50, 96, 140] {
    is_tracked =
      List.filled_by(grid.rows, row => trip.seen.freshness(row * grid.columns + column) > 50)
    expect List
        .filled_by(grid.rows - 1, row => is_tracked[row + 1] and not is_tracked[row])
        .count(starts => starts)
      >= 4
  }

  probing = trip.parties.count(team => team.task is :probing(_))
  expect 10 < probing < trip.parties.count(team => team.task is :stepping(_)) / 2
}
