// The motion that a hoop takes, whether or not it can meet every appointment.
import ./limits { Limits }
import ./motion { Motion, is_preferred }
import ./priority {
  comes_closest, favors_higher, is_closer, lower_targets_spoil_nothing, targets_met,
}
import ./search { Target, distance, is_centered, is_solution, slowest_solution, solution_at }

must not panic

// The targets come in the order of their pins' ranks.
pub fn choose_motion(targets: [Target], limits: Limits) -> Motion {
  claim limits.allows(result.speed)

  // If any allowed motion meets every target then this one does, at the preferred speed.
  claim every other: Motion {
    if is_solution(other, targets, limits) {
      is_solution(result, targets, limits) and is_preferred(result.speed, other.speed)
    }
  }

  // An impossible target never spoils those before it.
  claim every count in 0..=targets.size {
    every other: Motion {
      if is_solution(other, targets[..count], limits) {
        is_solution(result, targets[..count], limits)
      }
    }
  }

  // Nor does it spoil one behind it that could still be met.
  claim favors_higher(result, targets, limits)

  // That settles which targets are met, and this settles the start, and the speed after a miss.
  claim comes_closest(result, targets, limits)

  if slowest_solution(targets, limits) is some(found) { return found }

  kept = keep_in_order(targets, limits)
  known = slowest_solution(kept, limits) else panic("the kept targets can be met together")
  closest_motion(known, kept, targets, limits)
}

// Keeps each target that can be met together with those kept before it.
pub fn keep_in_order(targets: [Target], limits: Limits) -> List<Target> {
  claim any motion: Motion { is_solution(motion, result, limits) }
  claim every count in 0..=targets.size {
    every other: Motion {
      if is_solution(other, targets[..count], limits) {
        count <= result.size and result[..count] == targets[..count]
      }
    }
  }

  claim every motion: Motion {
    if is_solution(motion, result, limits) {
      favors_higher(motion, targets, limits)
        and result == targets_met(motion, targets, limits.tolerance)
    }
  }

  claim every motion: Motion {
    if favors_higher(motion, targets, limits) { is_solution(motion, result, limits) }
  }

  var kept = List<Target>()
  prove is_solution(Motion { speed: limits.slowest_speed(), start: 0 }, kept, limits)
  for at, target in targets {
    invariant kept.size <= at
    invariant every it in kept { targets[..at].has(it) }
    invariant every motion: Motion {
      if is_solution(motion, kept, limits) { favors_higher(motion, targets[..at], limits) }
    }

    invariant every motion: Motion {
      if is_solution(motion, kept, limits) {
        kept == targets_met(motion, targets[..at], limits.tolerance)
      }
    }

    kept.push(target)
    if slowest_solution(kept, limits) is none { _ = kept.pop() }
  }

  prove every known: Motion {
    every motion: Motion {
      if is_solution(known, kept, limits) and favors_higher(motion, targets, limits) {
        is_solution(motion, kept, limits)
      }
    }
  } by {
    lower_targets_spoil_nothing(targets, targets, known, motion, limits, targets.size)
  }

  kept
}

// Of the speeds that meet the kept targets, as `known` does, this takes the one that comes closest
// to them all.
fn closest_motion(known: Motion, kept: [Target], targets: [Target], limits: Limits) -> Motion {
  proved require known == slowest_solution(kept, limits)
  claim is_solution(result, kept, limits) and is_centered(result, kept)
  claim every other: Motion {
    if is_solution(other, kept, limits) and is_centered(other, kept) {
      is_closer(result, other, targets)
    }
  }

  var best = known
  for pace in limits.slowest..=limits.fastest {
    invariant is_solution(best, kept, limits) and is_centered(best, kept)
    invariant best == known or best.speed.abs() < pace
    invariant every other: Motion {
      if other.speed.abs() < pace
          and is_solution(other, kept, limits)
          and is_centered(other, kept) {
        is_closer(best, other, targets)
      }
    }

    best = closer_of(best, solution_at(pace, kept, limits), targets)
    best = closer_of(best, solution_at(-pace, kept, limits), targets)
  }

  best
}

fn closer_of(best: Motion, rival: Motion?, targets: [Target]) -> Motion {
  other = rival else return best
  if total_distance(other, targets) < total_distance(best, targets) { other } else { best }
}

fn total_distance(motion: Motion, targets: [Target]) -> Int {
  targets.sum(target => distance(motion, target))
}
