// The search for one hoop's speed and starting phase.
import ./limits { Limits, Tolerance }
import ./motion { Angle, Beat, Motion, Speed, gap, is_preferred, offset, travel, wrap }

// Where one hoop has to be for one appointment.
pub data Target { beat: Beat, angle: Angle }

pub fn distance(motion: Motion, target: Target) -> Int {
  gap(motion.angle_at(target.beat), target.angle)
}

pub fn meets(motion: Motion, target: Target, tolerance: Tolerance) -> Bool {
  distance(motion, target) <= tolerance
}

pub spec fn meets_all(motion: Motion, targets: [Target], tolerance: Tolerance) -> Bool {
  every target in targets { meets(motion, target, tolerance) }
}

pub spec fn is_solution(motion: Motion, targets: [Target], limits: Limits) -> Bool {
  limits.allows(motion.speed) and meets_all(motion, targets, limits.tolerance)
}

// At this speed, no other start would meet the targets under a stricter tolerance.
spec fn is_tightest(motion: Motion, targets: [Target]) -> Bool {
  every tolerance: Tolerance {
    every start: Angle {
      if meets_all(Motion { speed: motion.speed, start }, targets, tolerance) {
        meets_all(motion, targets, tolerance)
      }
    }
  }
}

// The start keeps the worst error as small as it can be. If two do, it's the one that's truer to
// the first target.
pub spec fn is_centered(motion: Motion, targets: [Target]) -> Bool {
  first = targets.first() else return motion.start == 0
  is_tightest(motion, targets) and every start: Angle {
    other = Motion { speed: motion.speed, start }
    if other != motion and is_tightest(other, targets) {
      distance(motion, first) < distance(other, first)
    }
  }
}

// The start from which a hoop of this speed hits the target exactly.
fn exact_start(speed: Speed, target: Target) -> Angle {
  claim every start: Angle {
    distance(Motion { speed, start }, target) == gap(start, result)
  }

  wrap(target.angle - travel(speed, target.beat))
}

// Each target has an exact start of its own. One start serves them all if those lie on a short
// enough arc, and the middle of that arc serves them best. So there's no need to try all 360.
pub fn start_for(speed: Speed, targets: [Target], tolerance: Tolerance) -> Angle? {
  claim if result is some(start) { meets_all(Motion { speed, start }, targets, tolerance) }
  claim if result is some(start) { is_centered(Motion { speed, start }, targets) }
  claim every start: Angle {
    if meets_all(Motion { speed, start }, targets, tolerance) { result is not none }
  }

  first = targets.first() else return 0
  anchor = exact_start(speed, first)
  var low = 0, high = 0
  for at, target in targets {
    invariant low <= 0 <= high and high - low <= 2 * tolerance
    invariant every done in targets[..at] {
      low <= offset(anchor, exact_start(speed, done)) <= high
    }

    invariant every slack: Tolerance {
      every start: Angle {
        if meets_all(Motion { speed, start }, targets, slack) {
          high - slack <= offset(anchor, start) <= low + slack
        }
      }
    }

    shift = offset(anchor, exact_start(speed, target))
    low = min(low, shift)
    high = max(high, shift)
    if high - low > 2 * tolerance { return none }
  }

  middle = wrap(anchor + (low + high) / 2)
  spec worst: Tolerance = (high - low + 1) / 2
  prove offset(anchor, middle) == (low + high) / 2
  prove meets_all(Motion { speed, start: middle }, targets, worst)
  prove is_tightest(Motion { speed, start: middle }, targets)
  prove every start: Angle {
    if is_tightest(Motion { speed, start }, targets) {
      meets_all(Motion { speed, start }, targets, worst)
    }
  }

  middle
}

// The slowest allowed motion that meets every target. Clockwise wins a tie.
pub fn slowest_solution(targets: [Target], limits: Limits) -> Motion? {
  claim if result is some(found) { is_solution(found, targets, limits) }
  claim if result is some(found) { is_centered(found, targets) }
  claim every other: Motion {
    if is_solution(other, targets, limits) {
      result is some(found) and is_preferred(found.speed, other.speed)
    }
  }

  for pace in limits.slowest..=limits.fastest {
    if solution_at(pace, targets, limits) is some(found) { return found }
    if solution_at(-pace, targets, limits) is some(found) { return found }
  }

  none
}

pub fn solution_at(speed: Speed, targets: [Target], limits: Limits) -> Motion? {
  claim if result is some(found) { found.speed == speed and is_solution(found, targets, limits) }
  claim every other: Motion {
    if other.speed == speed and is_solution(other, targets, limits) {
      result is some(found) and (found == other) == is_centered(other, targets)
    }
  }

  if not limits.allows(speed) { return none }
  Motion { speed, start: try start_for(speed, targets, limits.tolerance) }
}
