// What the designer could change to mend a miss. The page only offers these.
import ./design { Design }
import ./limits { Limits, Pace, Tolerance, max_tolerance }
import ./motion { Beat, Motion, top_speed }
import ./pins { Pin }
import ./placing { beats_apart, fitting_moves, would_be_met }
import ./plan { is_met_by, meets_all_pins, plan_motions, targets_for }
import ./ranking { Ranked, putting_a_pin_spoils_none, spoils_none }
import ./search { is_solution, slowest_solution }

part proofs/remedies

// The nearest beat on which every hoop would meet this pin.
pub fn nearest_fit(ranked: Ranked, pin: Pin) -> Beat? {
  spec design = ranked.design
  claim never panics
  claim if design.pins.all.has(pin) and result is some(beat) { move_would_mend(ranked, pin, beat) }
  claim every beat: Beat {
    if design.pins.all.has(pin) and move_would_mend(ranked, pin, beat) {
      result is some(offered) and beats_apart(offered, pin.beat) <= beats_apart(beat, pin.beat)
    }
  }

  prove every beat: Beat {
    if ranked.with_pin(Pin { ..pin, beat }) is some(changed) { spoils_none(design, changed) }
  } by {
    putting_a_pin_spoils_none(ranked, Pin { ..pin, beat })
  }

  fitting_moves(ranked, pin).min_by(beat => beats_apart(beat, pin.beat))
}

spec fn move_would_mend(ranked: Ranked, pin: Pin, beat: Beat) -> Bool {
  moved = Pin { ..pin, beat }
  beat != pin.beat
    and would_be_met(ranked, moved)
    and ranked.with_pin(moved) is some(changed)
    and spoils_none(ranked.design, changed)
}

// The least tolerance at which every pin is met.
pub fn tolerance_needed(design: Design) -> Tolerance? {
  claim never panics
  claim if result is some(tolerance) {
    tolerance >= design.limits.tolerance
      and would_mend(design, Limits { ..design.limits, tolerance })
  }

  claim every tolerance: Tolerance {
    if tolerance >= design.limits.tolerance
        and would_mend(design, Limits { ..design.limits, tolerance }) {
      result is some(offered) and offered <= tolerance
    }
  }

  for tolerance in design.limits.tolerance..=max_tolerance {
    if is_solvable(design, Limits { ..design.limits, tolerance }) { return tolerance }
  }

  none
}

// The range is opened to both directions and to standing still, and then raised until it's enough.
pub fn speeds_needed(design: Design) -> Limits? {
  claim never panics
  claim if result is some(offered) {
    only_adds_speeds(design.limits, offered) and would_mend(design, offered)
  }

  // The button says "0 to … turns, either way".
  claim if result is some(offered) { offered.slowest == 0 and offered.direction == :either }
  claim every other: Limits {
    if only_adds_speeds(design.limits, other) and would_mend(design, other) {
      result is some(offered) and offered.fastest <= other.fastest
    }
  }

  prove every other: Limits { would_mend(design, other) == has_solutions(design, other) } by {
    the_plan_finds_them(design, other)
  }

  for fastest in design.limits.fastest..=top_speed {
    limits = Limits { ..design.limits, slowest: 0, fastest, direction: :either }
    if is_solvable(design, limits) { return limits }
  }

  none
}

// Under these limits, the motions that the page would play meet every pin.
spec fn would_mend(design: Design, limits: Limits) -> Bool {
  meets_all_pins(Design { ..design, limits })
}

spec fn only_adds_speeds(limits: Limits, wider: Limits) -> Bool {
  wider.tolerance == limits.tolerance
    and wider.slowest <= limits.slowest
    and wider.fastest >= limits.fastest
    and (wider.direction == limits.direction or wider.direction == :either)
}

fn is_solvable(design: Design, limits: Limits) -> Bool {
  claim result == has_solutions(design, limits)
  claim result == would_mend(design, limits)

  proof the_plan_finds_them(design, limits)
  for hoop in 0..design.hoops {
    targets = targets_for(design.pins.all, hoop, design.hoops)
    if slowest_solution(targets, limits) is none { return false }
  }

  true
}

spec fn has_solution(design: Design, hoop: Size, limits: Limits) -> Bool {
  any motion: Motion {
    is_solution(motion, targets_for(design.pins.all, hoop, design.hoops), limits)
  }
}

spec fn has_solutions(design: Design, limits: Limits) -> Bool {
  every hoop in 0..design.hoops { has_solution(design, hoop, limits) }
}
