// Watches a party from outside, tick by tick, as a viewer who follows it would.
import ./grid { Cell }
import ./party { Party }
import ./surface { Surface }

// `ticks_here` leaves out time in camp or closed in on firm ice, and `ticks_away` is since it was
// last in camp. `repeats` counts the probes that it began of a cell that it had already found weak
// from the same place, though it wasn't closed in on firm ice.
pub type Watch {
  at: Cell,
  probe: Cell? = none,
  weak_from_here: List<Cell> = [],
  pub readonly ticks_here: Int = 0,
  pub readonly ticks_away: Int = 0,
  pub readonly repeats: Int = 0,
}

pub fn Watch.new(team: Party) -> Watch { Watch { at: team.at } }

pub fn Watch.follow(edit self, team: Party, seen: Surface) {
  if team.at != @at { (@at, @ticks_here, @weak_from_here) = (team.at, 0, []) }
  is_in_camp = seen.ground[team.at] == :camp
  @ticks_away = if is_in_camp { 0 } else { @ticks_away + 1 }
  if not is_in_camp and not is_shut_in_on_firm_ice(team, seen) { @ticks_here += 1 }

  probe: Cell? = if team.task is :probing(cell) { cell } else { none }
  if probe == @probe { return }
  if @probe is some(done) and team.doubts.has(done) { @weak_from_here.push(done) }
  if probe is some(begun)
      and @weak_from_here.has(begun)
      and not is_shut_in_on_firm_ice(team, seen) {
    @repeats += 1
  }

  @probe = probe
}

fn is_shut_in_on_firm_ice(team: Party, seen: Surface) -> Bool {
  team.at == team.anchor and grid.around(team.at, 1).all(near => {
    is_weak = team.doubts.has(near) and not seen.has_ladder(near)
    near == team.at or seen.is_blocked(near) or is_weak
  })
}
