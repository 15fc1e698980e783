// Every hoop's motion for a design, and where those motions miss its pins.
import ./choice { choose_motion }
import ./design { Design }
import ./formations { HoopCount }
import ./motion { Angle, Motion, gap, is_preferred, travel, wrap }
import ./pins { Pin }
import ./priority { comes_closest, favors_higher, gives_up_none, lower_targets_spoil_nothing }
import ./search { Target, meets }

pub fn targets_for(pins: [Pin], hoop: Size, hoops: HoopCount) -> List<Target> {
  claim result.size == pins.size
  claim every at, pin in pins {
    result[at] == Target { beat: pin.beat, angle: pin.place(hoop, hoops) }
  }

  pins.map(pin => Target { beat: pin.beat, angle: pin.place(hoop, hoops) })
}

pub spec fn is_in_place(design: Design, hoop: Size, motion: Motion, pin: Pin) -> Bool {
  gap(motion.angle_at(pin.beat), pin.place(hoop, design.hoops)) <= design.limits.tolerance
}

spec fn meets_every_pin(design: Design, hoop: Size, motion: Motion) -> Bool {
  every pin in design.pins.all { is_in_place(design, hoop, motion, pin) }
}

// If any allowed motion meets every pin, then the chosen one does, at the preferred speed.
spec fn is_best(design: Design, hoop: Size, chosen: Motion) -> Bool {
  design.limits.allows(chosen.speed) and every other: Motion {
    if design.limits.allows(other.speed) and meets_every_pin(design, hoop, other) {
      meets_every_pin(design, hoop, chosen) and is_preferred(chosen.speed, other.speed)
    }
  }
}

// A pin is missed only if no allowed motion could meet it without giving up one that outranks it.
pub spec fn favors_higher_pins(design: Design, hoop: Size, chosen: Motion) -> Bool {
  favors_higher(chosen, targets_for(design.pins.all, hoop, design.hoops), design.limits)
}

spec fn is_closest(design: Design, hoop: Size, chosen: Motion) -> Bool {
  comes_closest(chosen, targets_for(design.pins.all, hoop, design.hoops), design.limits)
}

fn plan_hoop(design: Design, hoop: Size) -> Motion {
  claim is_best(design, hoop, result)
  claim favors_higher_pins(design, hoop, result)
  claim is_closest(design, hoop, result)

  choose_motion(targets_for(design.pins.all, hoop, design.hoops), design.limits)
}

pub fn plan_motions(design: Design) -> List<Motion> {
  claim never panics
  claim result.size == design.hoops
  claim every hoop in 0..design.hoops { is_best(design, hoop, result[hoop]) }
  claim every hoop in 0..design.hoops { favors_higher_pins(design, hoop, result[hoop]) }
  claim every hoop in 0..design.hoops { is_closest(design, hoop, result[hoop]) }

  List.filled_by(design.hoops, hoop => plan_hoop(design, hoop))
}

// Whether the hoop, as it's played, is in place for the pin.
pub spec fn is_met_by(design: Design, hoop: Size, pin: Pin) -> Bool {
  motions = plan_motions(design)
  hoop < motions.size and is_in_place(design, hoop, motions[hoop], pin)
}

pub spec fn is_met(design: Design, pin: Pin) -> Bool {
  every hoop in 0..design.hoops { is_met_by(design, hoop, pin) }
}

pub spec fn meets_all_pins(design: Design) -> Bool {
  every pin in design.pins.all { is_met(design, pin) }
}

// A lone target can be met at any speed, from the right start.
pub proof fn the_first_pin_is_met(design: Design) {
  claim if design.pins.all.first() is some(pin) { is_met(design, pin) }

  if design.pins.all.first() is some(pin) {
    prove every hoop in 0..design.hoops { is_met_by(design, hoop, pin) } by {
      speed = design.limits.slowest_speed()
      exact = Motion { speed, start: wrap(pin.place(hoop, design.hoops) - travel(speed, pin.beat)) }
      targets = targets_for(design.pins.all, hoop, design.hoops)
      prove meets(exact, targets[0], design.limits.tolerance)
      prove gives_up_none(exact, plan_motions(design)[hoop], targets, 0, design.limits.tolerance)
    }
  }
}

pub proof fn unpinned_hoops_start_in_line(design: Design) {
  claim if design.pins.all.is_empty() {
    every motion in plan_motions(design) { motion.start == 0 }
  }
}

// After a pin is put last, each hoop meets just those others that it would meet without it.
pub proof fn the_changed_pin_takes_the_miss(design: Design, pin: Pin, changed: Design, hoop: Size) {
  require hoop < design.hoops
  require not design.pins.all.has(pin) and design.with_pin(pin) == changed

  spec rest = design.without_pin(pin.id)
  claim every other in rest.pins.all {
    is_met_by(changed, hoop, other) == is_met_by(rest, hoop, other)
  }

  lower_targets_spoil_nothing(
    targets_for(rest.pins.all, hoop, design.hoops),
    targets_for(changed.pins.all, hoop, design.hoops),
    plan_motions(rest)[hoop],
    plan_motions(changed)[hoop],
    design.limits,
    rest.pins.all.size,
  )
}

pub proof fn locking_changes_no_motion(design: Design, id: Int, is_locked: Bool) {
  claim plan_motions(design.with_lock(id, is_locked)) == plan_motions(design)
}

pub data Miss { key hoop: Size, wanted: Angle, reached: Angle }

pub fn Miss.degrees(self) -> Int {
  claim 0 <= result <= 180
  claim wrap(@wanted + result) == @reached or wrap(@wanted - result) == @reached

  gap(@reached, @wanted)
}

// The hoops that are out of place on a pin's beat.
pub fn find_misses(design: Design, motions: [Motion], pin: Pin) -> List<Miss> {
  claim every hoop in 0..motions.size {
    result.any(miss => miss.hoop == hoop) != is_in_place(design, hoop, motions[hoop], pin)
  }

  claim every miss in result {
    miss.hoop < motions.size
      and miss.wanted == pin.place(miss.hoop, design.hoops)
      and miss.reached == motions[miss.hoop].angle_at(pin.beat)
  }

  // No hoop is there twice, so the list's size is the count that the page shows.
  claim every i in 1..result.size { result[i - 1].hoop < result[i].hoop }
  claim if motions == plan_motions(design) { result.is_empty() == is_met(design, pin) }

  var misses = List<Miss>()
  for hoop, motion in motions {
    invariant every miss in misses {
      miss.hoop < hoop and not is_in_place(design, miss.hoop, motions[miss.hoop], pin)
    }

    miss = Miss { hoop, wanted: pin.place(hoop, design.hoops), reached: motion.angle_at(pin.beat) }
    if miss.degrees() > design.limits.tolerance { misses.push(miss) }
  }

  misses
}
