// What a party has to keep to. These are claimed of its own turn, and again of the expedition's
// whole tick. `found` is the ice as its turn begins, and `glacier` is the ice afterward.
import ./grid { Cell, are_adjacent }
import ./ice { Ice }
import ./navigator { Order, Temperament }
import ./party { Party }
import ./surface { Surface }

// These stay true through the turns of other parties.
pub spec fn keeps_the_rules(
  before: Party,
  after: Party,
  found: Ice,
  glacier: Ice,
  seen: Surface,
) -> Bool {
  goes_step_by_step(before, after, glacier)
    and watches_its_step(before, after, found, seen)
    and puts_its_foot_down(before, after, found, seen)
    and heeds_its_probe(before, after, seen)
    and remembers_its_probes(before, after, found)
    and flags_weak_snow(before, found, seen)
    and knows_what_it_tried(before, after)
    and wastes_no_probe(after, seen)
    and wears_its_bridge(before, after, found, glacier, seen)
    and gets_hauled_out(before, after, glacier)
    and is_never_left_stranded(after, found, seen)
    and carries_its_packs_to_camp(before, after)
    and after.navigator.temperament == before.navigator.temperament
}

// It moves only by finishing a step to a cell beside its own, or by being hauled to its anchor.
// That is the last firm ice that it stood on.
pub spec fn goes_step_by_step(before: Party, after: Party, glacier: Ice) -> Bool {
  has_stepped = before.finishes(:stepping(after.at)) and are_adjacent(after.at, before.at)
  was_hauled = before.finishes(:hauling) and after.at == before.anchor
  (after.at == before.at or has_stepped or was_hauled)
    and after.anchor
      == if has_stepped and glacier.is_firm(after.at) { after.at } else { before.anchor }
}

// In ticks. No track that's older than this can be seen.
const oldest_track = 495

// When it chooses a cell, it steps there with no probe just if there's a ladder or it trusts the
// snow. It never trusts snow that's flagged, or that its own probe has found too weak. After a
// probe, it steps there only if the snow is sound. It keeps its reading of the cell until it has
// finished with it. `signs` is the surface as its turn begins.
pub spec fn obeys(order: Order, before: Party, after: Party, found: Ice, signs: Surface) -> Bool {
  opaque

  if after.task is :probing(cell) | :stepping(cell) {
    if before.task == after.task and before.ticks_left > 0 {
      after.reading == before.reading
    } else if before.finishes(:probing(cell)) {
      after.reading == before.reading and found.is_sound(cell)
    } else {
      age = signs.now - signs.trodden_at[cell]
      is_recent = age <= oldest_trusted(before.navigator.temperament, order)
      is_trusted = (is_recent or signs.ground[cell] == :camp)
        and not signs.flags.has(cell)
        and not before.doubts.has(cell)
      is_tracked = age <= oldest_track or signs.ground[cell] == :camp
      after.is_trusting() == is_trusted
        and (after.reading == :ladder) == (signs.has_ladder(cell) and not is_trusted)
        and (after.task == :stepping(cell) or (after.reading == :doubtful_track) == is_tracked)
        and (after.task == :stepping(cell)) == (is_trusted or signs.has_ladder(cell))
    }
  }
}

// In ticks.
spec fn oldest_trusted(temperament: Temperament, order: Order) -> Int {
  match (order, temperament) {
    (:careful, _) | (:usual, :wary) => 50
    (:usual, :scout) => 200
    (:usual, :steady) => 250
    (:hurry, _) | (:usual, :bold) => oldest_track
  }
}

// The party never moves onto snow that its probe has found too weak. It may use a ladder there.
pub spec fn heeds_its_probe(before: Party, after: Party, seen: Surface) -> Bool {
  after.at == before.at or not before.doubts.has(after.at) or seen.has_ladder(after.at)
}

// It remembers each such cell, until its own probe finds that one sound.
pub spec fn remembers_its_probes(before: Party, after: Party, found: Ice) -> Bool {
  every cell: Cell {
    after.doubts.has(cell)
      == if before.finishes(:probing(cell)) {
        not found.is_sound(cell)
      } else {
        before.doubts.has(cell)
      }
  }
}

// A probe that finds weak snow leaves a flag there.
pub spec fn flags_weak_snow(before: Party, found: Ice, seen: Surface) -> Bool {
  if before.task is :probing(cell) and before.ticks_left == 0 and not found.is_sound(cell) {
    seen.is_newly_flagged(cell)
  }
}

// Unless it's closed in, it isn't probing a cell that it has tried from where it stands.
pub spec fn wastes_no_probe(team: Party, seen: Surface) -> Bool {
  if team.task is :probing(cell) and team.tried.has(cell) { team.is_closed_in(seen) }
}

// A cell counts as tried from when a probe finds it weak, until the party moves or finds it sound.
pub spec fn knows_what_it_tried(before: Party, after: Party) -> Bool {
  after.at != before.at or every cell in after.doubts {
    was_probed = before.finishes(:probing(cell))
    if was_probed or before.tried.has(cell) { after.tried.has(cell) }
  }
}

// A haul goes on at every tick, and ends with the party on firm ice.
pub spec fn gets_hauled_out(before: Party, after: Party, glacier: Ice) -> Bool {
  if before.is_hauling() {
    if before.ticks_left > 0 {
      after.is_hauling() and after.ticks_left == before.ticks_left - 1
    } else {
      not after.is_hauling() and glacier.is_firm(after.at)
    }
  }
}

// A rescue leaves a warning.
pub spec fn warns_of_its_fall(before: Party, seen: Surface) -> Bool {
  if before.finishes(:hauling) {
    seen.flags.get(before.at)?.kind == :warning and seen.is_newly_flagged(before.at)
  }
}

// Nobody is left over a hole with no haul under way.
pub spec fn is_never_left_hanging(team: Party, glacier: Ice, seen: Surface) -> Bool {
  not glacier.is_open(team.at) or seen.has_ladder(team.at) or team.is_hauling()
}

// Nobody is left on a bridge with no haul under way, and no step that they could take off it.
pub spec fn is_never_left_stranded(team: Party, found: Ice, seen: Surface) -> Bool {
  has_no_step = every near: Cell {
    if are_adjacent(near, team.at) { is_barred(near, team, found, seen) }
  }

  not has_no_step or found.is_firm(team.at) or team.is_hauling()
}

// Nothing has happened to it, except perhaps that it has fallen into a hole where it stands.
pub spec fn has_at_most_fallen(before: Party, after: Party, glacier: Ice) -> Bool {
  (identical(after, before)
      or (after.is_hauling() and not before.is_hauling() and glacier.is_open(before.at)))
    and (after.at, after.anchor, after.load) == (before.at, before.anchor, before.load)
    and identical(after.navigator, before.navigator)
    and identical(after.doubts, before.doubts)
    and identical(after.tried, before.tried)
}

// It never steps onto rock, or into a hole that's already open and has no ladder.
pub spec fn watches_its_step(before: Party, after: Party, found: Ice, seen: Surface) -> Bool {
  if after.at != before.at and not before.is_hauling() {
    seen.ground[after.at] != :rock and (not found.is_open(after.at) or seen.has_ladder(after.at))
  }
}

// Only what it can see, or what its probe has found, keeps it from finishing a step.
pub spec fn puts_its_foot_down(before: Party, after: Party, found: Ice, seen: Surface) -> Bool {
  if before.task is :stepping(cell) and before.ticks_left == 0 {
    after.at == cell or is_barred(cell, before, found, seen)
  }
}

// It's rock, or it's an open hole or snow that the party has found too weak, with no ladder.
spec fn is_barred(cell: Cell, team: Party, found: Ice, seen: Surface) -> Bool {
  seen.ground[cell] == :rock
    or ((found.is_open(cell) or team.doubts.has(cell)) and not seen.has_ladder(cell))
}

// Every step onto a bridge wears it or drops it, unless there's a ladder.
pub spec fn wears_its_bridge(
  before: Party,
  after: Party,
  found: Ice,
  glacier: Ice,
  seen: Surface,
) -> Bool {
  if after.at != before.at and not found.is_firm(after.at) and not seen.has_ladder(after.at) {
    glacier.is_open(after.at) or glacier.thickness(after.at) < found.thickness(after.at)
  }
}

// It has finished a step onto this cell's own snow. A ladder's ends lie on firm ice, which counts.
pub spec fn has_trodden(
  before: Party,
  after: Party,
  found: Ice,
  seen: Surface,
  cell: Cell,
) -> Bool {
  before.finishes(:stepping(cell))
    and after.at == cell
    and (found.is_firm(cell) or not seen.has_ladder(cell))
}

// It leaves a new track where it has trodden, and every other track as it was.
pub spec fn tracks_what_it_treads(
  before: Party,
  after: Party,
  found: Ice,
  signs: Surface,
  seen: Surface,
) -> Bool {
  every cell: Cell {
    seen.trodden_at[cell]
      == if has_trodden(before, after, found, signs, cell) {
        seen.now
      } else {
        signs.trodden_at[cell]
      }
  }
}

// It has stepped onto a weak bridge and fallen, near enough to have opened this cell.
pub spec fn has_dropped(before: Party, after: Party, found: Ice, cell: Cell) -> Bool {
  after.at != before.at
    and after.is_hauling()
    and not found.is_sound(after.at)
    and found.can_tear(after.at, cell)
}

pub spec fn opens_only_by_falling(before: Party, after: Party, found: Ice, glacier: Ice) -> Bool {
  every cell: Cell {
    if glacier.is_open(cell) and not found.is_open(cell) { has_dropped(before, after, found, cell) }
  }
}

// It takes down no flag, leaves no new one any older, and makes no warning a wand, unless
// its probe finds that cell sound.
pub spec fn leaves_flags_standing(
  team: Party,
  found: Ice,
  before: Surface,
  after: Surface,
) -> Bool {
  every cell: Cell {
    if before.flags.get(cell) is some(flag)
        and not (team.finishes(:probing(cell)) and found.is_sound(cell)) {
      after.flags.get(cell) is some(kept)
        and (kept.kind == flag.kind or kept.kind == :warning)
        and (after.is_newly_flagged(cell) or not before.is_newly_flagged(cell))
    }
  }
}

// It keeps its packs and its goal until it's on that camp's middle cell, or one beside it. It only
// takes packs at a depot, and hands them all in at a high camp.
pub spec fn carries_its_packs_to_camp(before: Party, after: Party) -> Bool {
  goal = before.navigator.route.goal
  if after.load != before.load or after.navigator.route.goal != goal {
    -1 <= grid.column_of(after.at) - goal.column <= 1
      and -1 <= grid.row_of(after.at) - goal.row <= 1
      and (if goal.is_depot { after.load >= before.load } else { after.load == 0 })
  }
}
