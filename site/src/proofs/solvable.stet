// Why limits can be judged without planning the motions.
part of solvable

pub proof fn the_plan_finds_them(design: Design, limits: Limits) {
  claim would_mend(design, limits) == has_solutions(design, limits)

  changed = Design { ..design, limits }
  prove every hoop in 0..design.hoops {
    has_solution(design, hoop, limits)
      == every pin in design.pins.all { is_met_by(changed, hoop, pin) }
  } by {
    the_plan_finds_one(changed, hoop)
  }
}

proof fn the_plan_finds_one(design: Design, hoop: Size) {
  require hoop < design.hoops
  claim has_solution(design, hoop, design.limits)
    == every pin in design.pins.all { is_met_by(design, hoop, pin) }

  targets = targets_for(design.pins.all, hoop, design.hoops)
  prove is_solution(plan_motions(design)[hoop], targets, design.limits)
    == every pin in design.pins.all { is_met_by(design, hoop, pin) }
}
