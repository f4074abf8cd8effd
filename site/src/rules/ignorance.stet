// The proof that climbers know nothing of untested cracks. The page never runs this.
import ./chart { Chart }
import ./grid { Cell }
import ./ice { Ice }
import ./party { Party }
import ./surface { Surface }

pub data Trial { team: Party, seen: Surface }

// Put the same party on two glaciers that look the same, and that are alike under its feet and
// under its probe. However their other cracks differ, it does just the same on both, and leaves the
// same marks.
pub fn try_both(start: Trial, one: Ice, other: Ice, way: Chart) -> (Trial, Trial) {
  proved require start.team.fits(one) and start.team.fits(other)
  claim if are_alike(one, other, start.team.at)
      and are_alike(one, other, start.team.touched_cell()) {
    identical(result.0, result.1)
  }

  (after_tick(start, one, way), after_tick(start, other, way))
}

spec fn are_alike(one: Ice, other: Ice, cell: Cell) -> Bool {
  one.is_firm(cell) == other.is_firm(cell) and one.thickness(cell) == other.thickness(cell)
}

fn after_tick(take trial: Trial, take glacier: Ice, way: Chart) -> Trial {
  proved require trial.team.fits(glacier)

  trial.team.tick(edit glacier, edit trial.seen, way)
  trial
}
