// Why a met pin is safe while only met pins are ahead of it, and why ranking changes no verdict.
part of ranking

proof fn a_leading_pin_stays_met(design: Design, changed: Design, at: Size, hoop: Size) {
  require hoop < design.hoops and changed.hoops == design.hoops
  require is_as_loose(changed.limits, design.limits)
  require at < changed.pins.all.size
  require every higher in 0..=at { is_met_by(design, hoop, changed.pins.all[higher]) }
  claim is_met_by(changed, hoop, changed.pins.all[at])

  targets = targets_for(changed.pins.all, hoop, changed.hoops)
  (before, after) = (plan_motions(design)[hoop], plan_motions(changed)[hoop])
  prove every higher in 0..=at { meets(before, targets[higher], changed.limits.tolerance) }
  prove gives_up_none(before, after, targets, at, changed.limits.tolerance)
  prove meets(after, targets[at], changed.limits.tolerance)
}

proof fn leading_pins_stay_met(design: Design, changed: Design) {
  require changed.hoops == design.hoops and is_as_loose(changed.limits, design.limits)

  spec pins = changed.pins.all
  claim every at in 0..pins.size {
    if every higher in 0..=at { is_met(design, pins[higher]) } { is_met(changed, pins[at]) }
  }

  prove every at in 0..pins.size {
    every hoop in 0..design.hoops {
      if every higher in 0..=at { is_met(design, pins[higher]) } {
        is_met_by(changed, hoop, pins[at])
      }
    }
  } by {
    a_leading_pin_stays_met(design, changed, at, hoop)
  }
}

// The pin at this place is behind all those that it was behind before.
spec fn overtook_none(before: [Pin], after: [Pin], at: Int) -> Bool {
  any was in 0..before.size {
    before[was] == after[at] and every higher in 0..was {
      any now in 0..at { after[now] == before[higher] }
    }
  }
}

proof fn the_last_overtake_none(before: [Pin], last: [Pin], after: [Pin]) {
  require after == before.filter(it => not last.has(it)) + before.filter(it => last.has(it))
  claim every at in 0..after.size {
    if last.has(after[at]) { overtook_none(before, after, at) }
  }
}

proof fn a_miss_is_still_forced(design: Design, pins: [Pin], hoop: Size, at: Size, other: Motion) {
  require hoop < design.hoops and at < pins.size and overtook_none(design.pins.all, pins, at)
  require design.limits.allows(other.speed) and is_in_place(design, hoop, other, pins[at])
  require every higher in 0..at {
    if is_met_by(design, hoop, pins[higher]) { is_in_place(design, hoop, other, pins[higher]) }
  }

  claim is_met_by(design, hoop, pins[at])

  targets = targets_for(design.pins.all, hoop, design.hoops)
  chosen = plan_motions(design)[hoop]
  prove any was in 0..targets.size {
    design.pins.all[was] == pins[at]
      and gives_up_none(other, chosen, targets, was, design.limits.tolerance)
  }
}

proof fn a_hoop_meets_the_same_pins(design: Design, ranked: Design, hoop: Size) {
  require hoop < design.hoops and ranked == Design { ..design, pins: ranked.pins }
  require every at, pin in ranked.pins.all {
    is_met_by(design, hoop, pin) or overtook_none(design.pins.all, ranked.pins.all, at)
  }

  claim every pin in ranked.pins.all {
    is_met_by(ranked, hoop, pin) == is_met_by(design, hoop, pin)
  }

  targets = targets_for(ranked.pins.all, hoop, design.hoops)
  (before, after) = (plan_motions(design)[hoop], plan_motions(ranked)[hoop])
  prove every at in 0..targets.size {
    every other: Motion {
      if design.limits.allows(other.speed)
          and meets(other, targets[at], design.limits.tolerance)
          and gives_up_none(other, before, targets, at, design.limits.tolerance) {
        meets(before, targets[at], design.limits.tolerance)
      }
    }
  } by {
    a_miss_is_still_forced(design, ranked.pins.all, hoop, at, other)
  }

  lower_targets_spoil_nothing(targets, targets, before, after, design.limits, targets.size)
}

proof fn the_same_pins_are_met(design: Design, ranked: Design) {
  require ranked == Design { ..design, pins: ranked.pins }
  require every at, pin in ranked.pins.all {
    is_met(design, pin) or overtook_none(design.pins.all, ranked.pins.all, at)
  }

  claim every pin in ranked.pins.all { is_met(ranked, pin) == is_met(design, pin) }

  prove every hoop in 0..design.hoops {
    every pin in ranked.pins.all { is_met_by(ranked, hoop, pin) == is_met_by(design, hoop, pin) }
  } by {
    a_hoop_meets_the_same_pins(design, ranked, hoop)
  }
}

// If some motion meets all these pins, then a motion favors the higher ones just if it meets them
// all.
proof fn favoring_means_meeting(design: Design, hoop: Size, known: Motion, motion: Motion) {
  require design.limits.allows(known.speed)
  require every pin in design.pins.all { is_in_place(design, hoop, known, pin) }
  claim favors_higher_pins(design, hoop, motion)
    == (design.limits.allows(motion.speed)
      and every pin in design.pins.all { is_in_place(design, hoop, motion, pin) })

  targets = targets_for(design.pins.all, hoop, design.hoops)
  if favors_higher_pins(design, hoop, motion) {
    lower_targets_spoil_nothing(targets, targets, known, motion, design.limits, targets.size)
  }
}

spec fn holds_the_other_met_pins(met: Design, design: Design, id: Int) -> Bool {
  met == Design { ..design, pins: met.pins } and every pin: Pin {
    met.pins.all.has(pin) == (design.pins.all.has(pin) and pin.id != id and is_met(design, pin))
  }
}

proof fn a_hoop_has_room_if_a_motion_meets(design: Design, met: Design, pin: Pin, hoop: Size) {
  require hoop < design.hoops and holds_the_other_met_pins(met, design, pin.id)
  claim has_room(met, hoop, pin)
    == any motion: Motion { meets_with_the_met(design, hoop, motion, pin) }

  prove every motion: Motion {
    meets_with_the_met(design, hoop, motion, pin)
      == (favors_higher_pins(met, hoop, motion) and is_in_place(met, hoop, motion, pin))
  } by {
    favoring_means_meeting(met, hoop, plan_motions(design)[hoop], motion)
  }
}

proof fn only_the_met_take_up_room(design: Design, met: Design, id: Int) {
  require holds_the_other_met_pins(met, design, id)
  claim every pin: Pin {
    if pin.id == id { all_have_room(met, pin) == fits_with_the_met(design, pin) }
  }

  prove every pin: Pin {
    every hoop in 0..design.hoops {
      if pin.id == id {
        has_room(met, hoop, pin)
          == any motion: Motion { meets_with_the_met(design, hoop, motion, pin) }
      }
    }
  } by {
    a_hoop_has_room_if_a_motion_meets(design, met, pin, hoop)
  }
}

// A pin that's met, and spoils none, must have fitted: the motions that are played show it.
proof fn a_met_pin_fitted(design: Design, changed: Design, pin: Pin) {
  require changed == Design { ..design, pins: changed.pins }
  claim if is_met(changed, pin) and every other in design.pins.all {
    if other.id != pin.id and is_met(design, other) { is_met(changed, other) }
  } {
    fits_with_the_met(design, pin)
  }
}

// A pin that fits, and has only the other met pins ahead of it, is met.
proof fn a_pin_that_fits_is_met(design: Design, changed: Design, pin: Pin, at: Size) {
  require changed == Design { ..design, pins: changed.pins }
  require at < changed.pins.all.size and changed.pins.all[at] == pin
  require every higher in 0..at {
    other = changed.pins.all[higher]
    design.pins.all.has(other) and other.id != pin.id and is_met(design, other)
  }

  claim if fits_with_the_met(design, pin) { is_met(changed, pin) }

  prove every hoop in 0..design.hoops {
    every motion: Motion {
      if meets_with_the_met(design, hoop, motion, pin) { is_met_by(changed, hoop, pin) }
    }
  } by {
    targets = targets_for(changed.pins.all, hoop, design.hoops)
    prove every higher in 0..=at { meets(motion, targets[higher], design.limits.tolerance) }
    prove gives_up_none(motion, plan_motions(changed)[hoop], targets, at, design.limits.tolerance)
  }
}

// A pin that's last, and isn't put last again with the other missed ones, ends up ahead of them.
proof fn the_pin_goes_between(
  ranked: Ranked,
  pin: Pin,
  passed: [Pin],
  before: [Pin],
  after: [Pin],
) {
  require passed == ranked.missed.filter(it => it != pin) and before == ranked.order_if_last(pin)
  require after == before.filter(it => not passed.has(it)) + before.filter(it => passed.has(it))
  claim after == ranked.order_if_met(pin)

  others = ranked.design.pins.all.filter(it => it.id != pin.id)
  prove not passed.has(pin) and every it in others { passed.has(it) == ranked.missed.has(it) }
  prove before == others + [pin]
  prove before.filter(it => passed.has(it)) == others.filter(it => ranked.missed.has(it))
  prove others.filter(it => not passed.has(it)) == others.filter(it => not ranked.missed.has(it))
  prove before.filter(it => not passed.has(it)) == others.filter(it => not passed.has(it)) + [pin]
}
