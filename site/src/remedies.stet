// What the designer could change to mend a miss. The page only offers these.
import ./design { Design }
import ./limits { Limits, Pace, Tolerance, max_tolerance }
import ./motion { Beat, gap, offset, top_speed, wrap }
import ./pins { Pin, turn_step }
import ./placing { beats_apart, fitting_moves, would_be_met }
import ./ranking { Ranked, putting_a_pin_spoils_none, spoils_none }
import ./solvable { has_solutions, is_solvable, the_plan_finds_them, would_mend }

// The nearest beat on which every hoop would meet this pin. There's none for a locked pin.
pub fn nearest_fit(ranked: Ranked, pin: Pin) -> Beat? {
  spec design = ranked.design
  claim never panics
  claim if pin.is_locked { result is none }
  claim if design.pins.all.has(pin) and result is some(beat) { move_would_mend(ranked, pin, beat) }
  claim every beat: Beat {
    if design.pins.all.has(pin) and not pin.is_locked and move_would_mend(ranked, pin, beat) {
      result is some(offered) and beats_apart(offered, pin.beat) <= beats_apart(beat, pin.beat)
    }
  }

  if pin.is_locked { return none }

  // No move spoils a met pin, so any beat that fits will do.
  prove every beat: Beat {
    if ranked.with_pin(Pin { ..pin, beat }) is some(changed) { spoils_none(design, changed) }
  } by {
    putting_a_pin_spoils_none(ranked, Pin { ..pin, beat })
  }

  fitting_moves(ranked, pin).min_by(beat => beats_apart(beat, pin.beat))
}

spec fn move_would_mend(ranked: Ranked, pin: Pin, beat: Beat) -> Bool {
  change_would_mend(ranked, pin, Pin { ..pin, beat })
}

spec fn change_would_mend(ranked: Ranked, pin: Pin, changed: Pin) -> Bool {
  changed != pin
    and would_be_met(ranked, changed)
    and ranked.with_pin(changed) is some(design)
    and spoils_none(ranked.design, design)
}

// The pin turned, mirrored or both, so that every hoop would meet it on its own beat.
pub fn least_turning(ranked: Ranked, pin: Pin) -> Pin? {
  spec is_pinned = ranked.design.pins.all.has(pin)
  claim never panics
  claim if is_pinned and result is some(offered) {
    is_turning(offered, pin) and change_would_mend(ranked, pin, offered)
  }

  claim every other: Pin {
    if is_pinned and is_turning(other, pin) and change_would_mend(ranked, pin, other) {
      result is some(offered) and is_as_slight(offered, other, pin)
    }
  }

  prove every it: Pin {
    if ranked.with_pin(it) is some(changed) { spoils_none(ranked.design, changed) }
  } by {
    putting_a_pin_spoils_none(ranked, it)
  }

  fitting_turnings(ranked, pin).min_by(
    it => (it.is_mirrored != pin.is_mirrored, gap(pin.turn, it.turn), offset(pin.turn, it.turn) < 0)
  )
}

spec fn is_turning(turned: Pin, pin: Pin) -> Bool {
  turned == Pin { ..pin, turn: turned.turn, is_mirrored: turned.is_mirrored }
    and (turned.turn - pin.turn) % 30 == 0
}

// It's best to leave the mirror as it is, then to turn the least, and then to turn right.
spec fn is_as_slight(offered: Pin, other: Pin, pin: Pin) -> Bool {
  if offered.is_mirrored != other.is_mirrored { return offered.is_mirrored == pin.is_mirrored }
  degrees = gap(pin.turn, offered.turn)
  degrees < gap(pin.turn, other.turn)
    or degrees == gap(pin.turn, other.turn)
      and (offered.turn == other.turn or offered.turn == wrap(pin.turn + degrees))
}

fn fitting_turnings(ranked: Ranked, pin: Pin) -> List<Pin> {
  claim if ranked.design.pins.all.has(pin) {
    every it: Pin {
      result.has(it) == (is_turning(it, pin) and it != pin and would_be_met(ranked, it))
    }
  }

  leeway = ranked.leeway_for(pin.id)
  turnings(pin).filter(it => it != pin and leeway.fits(it))
}

fn turnings(pin: Pin) -> List<Pin> {
  claim every it: Pin { result.has(it) == is_turning(it, pin) }

  turns = List.filled_by(360 / turn_step, steps => wrap(pin.turn + steps * turn_step))
  turns.map(turn => Pin { ..pin, turn, is_mirrored: false })
    + turns.map(turn => Pin { ..pin, turn, is_mirrored: true })
}

// The least tolerance at which every pin is met.
pub fn tolerance_needed(design: Design) -> Tolerance? {
  claim never panics
  claim if result is some(tolerance) {
    tolerance >= design.limits.tolerance
      and would_mend(design, Limits { ..design.limits, tolerance })
  }

  claim every tolerance: Tolerance {
    if tolerance >= design.limits.tolerance
        and would_mend(design, Limits { ..design.limits, tolerance }) {
      result is some(offered) and offered <= tolerance
    }
  }

  for tolerance in design.limits.tolerance..=max_tolerance {
    if is_solvable(design, Limits { ..design.limits, tolerance }) { return tolerance }
  }

  none
}

// The range is opened to both directions and to standing still, and then raised until it's enough.
pub fn speeds_needed(design: Design) -> Limits? {
  claim never panics
  claim if result is some(offered) {
    only_adds_speeds(design.limits, offered) and would_mend(design, offered)
  }

  // The button says "0 to … turns, either way".
  claim if result is some(offered) { offered.slowest == 0 and offered.direction == :either }
  claim every other: Limits {
    if only_adds_speeds(design.limits, other) and would_mend(design, other) {
      result is some(offered) and offered.fastest <= other.fastest
    }
  }

  prove every other: Limits { would_mend(design, other) == has_solutions(design, other) } by {
    the_plan_finds_them(design, other)
  }

  for fastest in design.limits.fastest..=top_speed {
    limits = Limits { ..design.limits, slowest: 0, fastest, direction: :either }
    if is_solvable(design, limits) { return limits }
  }

  none
}

spec fn only_adds_speeds(limits: Limits, wider: Limits) -> Bool {
  wider.tolerance == limits.tolerance
    and wider.slowest <= limits.slowest
    and wider.fastest >= limits.fastest
    and (wider.direction == limits.direction or wider.direction == :either)
}
