import ./rules/chart { Chart, Route }
import ./rules/fixtures { cell, ice_with_crack }
import ./rules/navigator { Navigator }

// What's said of a wary party, just after it has chosen its first step.
fn first_words(load: party.Load, track_age: Int) -> Text {
  var seen = Surface.new(), glacier = ice_with_crack(160, 50, 60, 9000)
  for column in 140..180 {
    seen.leave_track(cell(column, 55))
    seen.bury(cell(column, 55), track_age)
  }

  route = Route { goal: :dome_camp }
  var team = Party.new(cell(150, 55), load, Navigator.new(:wary, route, 1))
  team.tick(edit glacier, edit seen, Chart.new(seen, route))
  tell(team, seen)
}

test first_words {
  4, 0   => "A wary party, taking 4 packs to Dome Camp, is trusting the footprints ahead."
  1, 100 => "A wary party, taking 1 pack to Dome Camp, is probing a track that it doesn't trust."
  0, 900 => "A wary party, bound for Dome Camp, is probing its way, a step at a time."
}
