// Says what a party is doing, for a viewer who is following it.
import ./rules/navigator { Temperament }
import ./rules/party { Party }
import ./rules/surface { Surface }

table name_of(temperament: Temperament) -> Str {
  :bold   => "A bold party"
  :steady => "A steady party"
  :wary   => "A wary party"
  :scout  => "A scouting party"
}

pub fn tell(team: Party, seen: Surface) -> Text {
  goal = team.navigator.route.goal.title
  errand = if team.load > 0 {
    "taking {team.load.with_noun("pack", "packs")} to {goal}"
  } else {
    "bound for {goal}"
  }

  "{name_of(team.navigator.temperament)}, {errand}, {activity(team, seen)}."
}

fn activity(team: Party, seen: Surface) -> Str {
  match team.task {
    :resting => "is resting in camp"
    :hauling => "is hauling its leader out"
    :waiting => "is waiting for a way ahead"
    :probing(_) if team.reading == :doubtful_track => "is probing a track that it doesn't trust"
    :stepping(cell) if seen.has_ladder(cell) => "is crossing a ladder"
    :stepping(_) if team.reading == :ladder => "is finishing a step without its ladder"
    :stepping(_) if team.reading == :trusted => "is trusting the footprints ahead"
    :probing(_) | :stepping(_) => "is probing its way, a step at a time"
  }
}
