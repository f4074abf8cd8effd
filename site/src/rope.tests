import ./world { World }

test "climbers keep up with their party, and follow each other a rope's length apart" {
  set_time_limit(2m)

  var shown = World.new(1)
  for _ in 0..400 {
    shown.advance(0.1)
    for k, team in shown.trip.parties {
      if team.task is not :probing(_) or team.ticks_left > 0 { continue }
      line = shown.ropes[k]
      expect (line.place(0, 1.0) - grid.center(team.at)).length() < 0.8
      for climber in 1..rope_size {
        expect (line.place(climber, 1.0) - line.place(climber - 1, 1.0)).length() < spacing * 1.5
      }
    }
  }
}
