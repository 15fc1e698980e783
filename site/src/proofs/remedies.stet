// Why a remedy can be judged without being applied.
part of remedies

proof fn any_move_spoils_the_same(design: Design, moved: Pin) {
  require not design.pins.all.has(moved)

  spec rest = design.without_pin(moved.id)
  claim if design.with_pin(moved) is some(changed) {
    spoils_no_other(design, changed, moved.id) == spoils_no_other(design, rest, moved.id)
  }

  if design.with_pin(moved) is some(changed) {
    prove every hoop in 0..design.hoops {
      every other in rest.pins.all {
        is_met_by(changed, hoop, other) == is_met_by(rest, hoop, other)
      }
    } by {
      the_changed_pin_takes_the_miss(design, moved, changed, hoop)
    }

    prove every other in rest.pins.all { is_met(changed, other) == is_met(rest, other) }
  }
}

proof fn the_plan_finds_them(design: Design, limits: Limits) {
  claim would_mend(design, limits) == has_solutions(design, limits)

  changed = Design { ..design, limits }
  prove every hoop in 0..design.hoops {
    has_solution(design, hoop, limits)
      == every pin in design.pins.all { is_met_by(changed, hoop, pin) }
  } by {
    the_plan_finds_one(changed, hoop)
  }
}

proof fn the_plan_finds_one(design: Design, hoop: Size) {
  require hoop < design.hoops
  claim has_solution(design, hoop, design.limits)
    == every pin in design.pins.all { is_met_by(design, hoop, pin) }

  targets = targets_for(design.pins.all, hoop, design.hoops)
  prove is_solution(plan_motions(design)[hoop], targets, design.limits)
    == every pin in design.pins.all { is_met_by(design, hoop, pin) }
}
