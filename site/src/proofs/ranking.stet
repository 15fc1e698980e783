// Why a met pin is safe while only met pins are ahead of it.
part of ranking

proof fn a_leading_pin_stays_met(design: Design, changed: Design, at: Size, hoop: Size) {
  require hoop < design.hoops and changed.hoops == design.hoops
  require is_as_loose(changed.limits, design.limits)
  require at < changed.pins.all.size
  require every earlier in 0..=at { is_met_by(design, hoop, changed.pins.all[earlier]) }
  claim is_met_by(changed, hoop, changed.pins.all[at])

  targets = targets_for(changed.pins.all, hoop, changed.hoops)
  (before, after) = (plan_motions(design)[hoop], plan_motions(changed)[hoop])
  prove changed.limits.allows(before.speed)
  prove every earlier in 0..=at { meets(before, targets[earlier], changed.limits.tolerance) }
  prove gives_up_none(before, after, targets, at, changed.limits.tolerance)
  prove meets(after, targets[at], changed.limits.tolerance)
}

proof fn leading_pins_stay_met(design: Design, changed: Design) {
  require changed.hoops == design.hoops and is_as_loose(changed.limits, design.limits)

  spec pins = changed.pins.all
  claim every at in 0..pins.size {
    if every earlier in 0..=at { is_met(design, pins[earlier]) } { is_met(changed, pins[at]) }
  }

  prove every at in 0..pins.size {
    every hoop in 0..design.hoops {
      if every earlier in 0..=at { is_met(design, pins[earlier]) } {
        is_met_by(changed, hoop, pins[at])
      }
    }
  } by {
    a_leading_pin_stays_met(design, changed, at, hoop)
  }
}
