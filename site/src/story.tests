import random { Rng }
import ./rules/chart { Route }
import ./rules/fixtures { Scene, cell, ice_with_crack }
import ./rules/grid
import ./rules/navigator { Navigator, Order }
import ./rules/surface { Ladder }

// A party that's about to choose its first step, along a track of this many ticks' age.
fn Scene.on_track(temperament: Temperament, load: party.Load, track_age: Int) -> Scene {
  var seen = Surface.new()
  for column in 140..180 {
    seen.leave_track(cell(column, 55))
    seen.bury(cell(column, 55), track_age)
  }

  team = Party.new(cell(150, 55), load, Navigator.new(temperament, Route { goal: :dome_camp }, 1))
  Scene.new(team, ice_with_crack(160, 50, 60, 9000), seen)
}

// What's said of the party after its next turn.
fn Scene.next_words(edit self, order: Order = :usual) -> ignorable Text {
  @order = order
  @take_turn()
  tell(@team, @seen)
}

fn first_words(load: party.Load, track_age: Int) -> Text {
  var scene = Scene.on_track(:wary, load, track_age)
  scene.next_words()
}

test first_words {
  4, 0   => "A wary party, taking 4 packs to Dome Camp, is trusting the footprints ahead."
  1, 100 => "A wary party, taking 1 pack to Dome Camp, is probing a track that it doesn't trust."
  0, 900 => "A wary party, bound for Dome Camp, is probing its way, a step at a time."
}

test "a step that was begun on trust is told so, though its track grows too old on the way" {
  var scene = Scene.on_track(:wary, 0, 50)
  scene.next_words()
  scene.seen.tick()
  expect scene.next_words().ends_with("is trusting the footprints ahead.")
}

test "a step that follows a probe is told so, though another party has freshened the track" {
  var scene = Scene.on_track(:wary, 0, 100)
  while scene.team.task is not :stepping(_) { scene.next_words() }
  scene.seen.leave_track(scene.team.touched_cell())
  expect scene.next_words().ends_with("is probing its way, a step at a time.")
}

test "a party keeps its name under an order, and is told as probing or trusting by that order" {
  var bold = Scene.on_track(:bold, 0, 100), wary = Scene.on_track(:wary, 0, 100)
  expect bold.next_words(order: :careful)
    == "A bold party, bound for Dome Camp, is probing a track that it doesn't trust."
  expect wary.next_words(order: :hurry)
    == "A wary party, bound for Dome Camp, is trusting the footprints ahead."
}

test "a new order changes nothing that's said of the step that's under way" {
  (first, then) = (each(Order.all), each(Order.all))
  var kept = Scene.on_track(each(Temperament.all), 0, 100)
  kept.next_words(order: first)
  var changed = copy kept
  while kept.team.task is not :stepping(_) or kept.team.ticks_left > 0 {
    expect changed.next_words(order: then) == kept.next_words(order: first)
  }
}

// Other parties, the snow and the viewer's ladders change the cell ahead, or one beside that.
fn Scene.meddle(edit self, edit rng: Rng) {
  near = grid.around(@team.touched_cell(), 1)
  spot = if rng.below(2) == 0 { @team.touched_cell() } else { near[rng.below(near.size)] }
  match rng.below(6) {
    0 => @seen.leave_track(spot)
    1 | 2 => @seen.bury(spot, rng.below(600))
    3 => {
      if not @seen.has_ladder(spot) { @seen.lay(Ladder { west: spot, east: spot }) }
    }
    else => @seen.lift(Ladder { west: spot, east: spot })
  }
}

// How a viewer would tell a task that has just begun, if there were no ladder under it.
fn Scene.as_it_began(self, order: Order, has_probed: Bool) -> Text {
  match @team.task {
    :probing(ahead) if @seen.track_age(ahead) <= 495 => "is probing a track that it doesn't trust."
    :probing(_) => "is probing its way, a step at a time."
    :stepping(_) if has_probed => "is probing its way, a step at a time."
    :stepping(ahead) if @team.navigator.trusts(@seen, ahead, order) =>
      "is trusting the footprints ahead."
    :stepping(_) => "is finishing a step without its ladder."
    else => panic("a lone party on sound snow never stops")
  }
}

test "a probe or a step is told by how it began, whatever then happens to the snow" {
  set_time_limit(2m)

  var rng = random.new(1), heard = Set<Text>()
  for _ in 0..100 {
    var scene = Scene.on_track(Temperament.all[rng.below(4)], 0, rng.below(900)), begun = ""
    for _ in 0..100 {
      (order, has_probed) = (Order.all[rng.below(3)], scene.team.task is :probing(_))
      scene.seen.tick()
      scene.next_words(order: order)
      if scene.team.ticks_left == scene.team.duration - 1 {
        begun = scene.as_it_began(order, has_probed)
      }

      scene.meddle(edit rng)
      is_on_ladder = scene.team.task is :stepping(ahead) and scene.seen.has_ladder(ahead)
      doing = if is_on_ladder { "is crossing a ladder." } else { begun }
      expect tell(scene.team, scene.seen).cut_text("Dome Camp, ").1 == doing
      heard.add(doing)
    }
  }

  // That's every caption but those of a wait, a rest and a haul.
  expect heard.size == 5
}
