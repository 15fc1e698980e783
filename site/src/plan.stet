// Every hoop's motion for a design, and where those motions miss its pins.
import ./choice { choose_motion }
import ./design { Design }
import ./formations { HoopCount }
import ./motion { Angle, Motion, gap }
import ./pins { Pin }
import ./search { Target }

pub fn targets_for(pins: [Pin], hoop: Size, hoops: HoopCount) -> List<Target> {
  pins.map(pin => Target { beat: pin.beat, angle: pin.place(hoop, hoops) })
}

spec fn is_in_place(design: Design, hoop: Size, motion: Motion, pin: Pin) -> Bool {
  gap(motion.angle_at(pin.beat), pin.place(hoop, design.hoops)) <= design.limits.tolerance
}

spec fn meets_every_pin(design: Design, hoop: Size, motion: Motion) -> Bool {
  every pin in design.pins.all { is_in_place(design, hoop, motion, pin) }
}

// If any allowed motion meets every pin, then the chosen one does, and it's no faster.
spec fn is_best(design: Design, hoop: Size, chosen: Motion) -> Bool {
  design.limits.allows(chosen.speed) and every other: Motion {
    if design.limits.allows(other.speed) and meets_every_pin(design, hoop, other) {
      meets_every_pin(design, hoop, chosen) and chosen.speed.abs() <= other.speed.abs()
    }
  }
}

fn plan_hoop(design: Design, hoop: Size) -> Motion {
  claim is_best(design, hoop, result)

  choose_motion(targets_for(design.pins.all, hoop, design.hoops), design.limits)
}

pub fn plan_motions(design: Design) -> List<Motion> {
  claim result.size == design.hoops
  claim every hoop in 0..design.hoops { is_best(design, hoop, result[hoop]) }

  List.filled_by(design.hoops, hoop => plan_hoop(design, hoop))
}

pub data Miss { key hoop: Size, wanted: Angle, reached: Angle }

pub fn Miss.degrees(self) -> Int { gap(@reached, @wanted) }

// The hoops that are out of place on a pin's beat.
pub fn find_misses(design: Design, motions: [Motion], pin: Pin) -> List<Miss> {
  claim every hoop in 0..motions.size {
    result.any(miss => miss.hoop == hoop) != is_in_place(design, hoop, motions[hoop], pin)
  }

  claim every miss in result {
    miss.hoop < motions.size
      and miss.wanted == pin.place(miss.hoop, design.hoops)
      and miss.reached == motions[miss.hoop].angle_at(pin.beat)
  }

  var misses = List<Miss>()
  for hoop, motion in motions {
    invariant every miss in misses {
      miss.hoop < hoop and not is_in_place(design, miss.hoop, motions[miss.hoop], pin)
    }

    miss = Miss { hoop, wanted: pin.place(hoop, design.hoops), reached: motion.angle_at(pin.beat) }
    if miss.degrees() > design.limits.tolerance { misses.push(miss) }
  }

  misses
}
