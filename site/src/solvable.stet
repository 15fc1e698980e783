// Whether some limits would get every pin met. The remedies and the fit both rest on this, since
// it's quicker than planning the motions.
import ./design { Design }
import ./limits { Limits }
import ./motion { Motion }
import ./plan { is_met_by, meets_all_pins, plan_motions, targets_for }
import ./search { is_solution, slowest_solution }

part proofs/solvable

// Under these limits, the motions that the page would play meet every pin.
pub spec fn would_mend(design: Design, limits: Limits) -> Bool {
  meets_all_pins(Design { ..design, limits })
}

pub fn is_solvable(design: Design, limits: Limits) -> Bool {
  claim result == has_solutions(design, limits)
  claim result == would_mend(design, limits)

  proof the_plan_finds_them(design, limits)
  for hoop in 0..design.hoops {
    targets = targets_for(design.pins.all, hoop, design.hoops)
    if slowest_solution(targets, limits) is none { return false }
  }

  true
}

spec fn has_solution(design: Design, hoop: Size, limits: Limits) -> Bool {
  any motion: Motion {
    is_solution(motion, targets_for(design.pins.all, hoop, design.hoops), limits)
  }
}

pub spec fn has_solutions(design: Design, limits: Limits) -> Bool {
  every hoop in 0..design.hoops { has_solution(design, hoop, limits) }
}
