// Whether there's room for one more pin, given what the others already ask of the hoops.
import ./choice { keep_in_order }
import ./design { Design }
import ./motion { Motion, Speed, top_speed }
import ./pins { Pin }
import ./plan { favors_higher_pins, is_in_place, targets_for }
import ./search { Target, is_solution, solution_at }

// The targets that a hoop is bound to, and the speeds that they leave it.
data HoopLeeway { kept: List<Target>, speeds: List<Speed> }

spec fn HoopLeeway.is_true_to(self, design: Design, hoop: Size) -> Bool {
  every motion: Motion {
    is_open = favors_higher_pins(design, hoop, motion)
    is_solution(motion, @kept, design.limits) == is_open
      and if is_open { @speeds.has(motion.speed) }
  }
}

pub type Leeway { pub readonly design: Design, hoops: List<HoopLeeway> }
  claim @hoops.size == @design.hoops
  claim every hoop, leeway in @hoops { leeway.is_true_to(@design, hoop) }

// The hoop could meet this pin too, and give up none that it meets now.
pub spec fn has_room(design: Design, hoop: Size, pin: Pin) -> Bool {
  any motion: Motion {
    favors_higher_pins(design, hoop, motion) and is_in_place(design, hoop, motion, pin)
  }
}

pub spec fn all_have_room(design: Design, pin: Pin) -> Bool {
  every hoop in 0..design.hoops { has_room(design, hoop, pin) }
}

pub fn Leeway.new(design: Design) -> Leeway {
  claim result.design == design

  Leeway { design, hoops: List.filled_by(design.hoops, hoop => leeway_of(design, hoop)) }
}

fn leeway_of(design: Design, hoop: Size) -> HoopLeeway {
  claim result.is_true_to(design, hoop)

  kept = keep_in_order(targets_for(design.pins.all, hoop, design.hoops), design.limits)
  var speeds = List<Speed>()
  for speed in -top_speed..=top_speed {
    invariant every motion: Motion {
      if motion.speed < speed and is_solution(motion, kept, design.limits) {
        speeds.has(motion.speed)
      }
    }

    if solution_at(speed, kept, design.limits) is not none { speeds.push(speed) }
  }

  HoopLeeway { kept, speeds }
}

fn Leeway.can_meet(self, hoop: Size, pin: Pin) -> Bool {
  proved require hoop < @hoops.size
  claim result == has_room(@design, hoop, pin)

  added = Target { beat: pin.beat, angle: pin.place(hoop, @design.hoops) }
  targets = @hoops[hoop].kept + [added]
  @hoops[hoop].speeds.any(speed => solution_at(speed, targets, @design.limits) is not none)
}

// How many hoops would miss this pin.
pub fn Leeway.misses(self, pin: Pin) -> Int {
  var misses = 0
  for hoop in 0..@hoops.size {
    if not @can_meet(hoop, pin) { misses += 1 }
  }

  misses
}

// This stops at the first hoop that would miss, so it's far quicker than counting them.
pub fn Leeway.fits(self, pin: Pin) -> Bool {
  claim result == all_have_room(@design, pin)

  for hoop in reverse 0..@hoops.size {
    if not @can_meet(hoop, pin) { return false }
  }

  true
}
