// What a hoop does when it can't meet every target. This is the rule, and none of it runs.
// Targets are listed by rank, with the highest first.
import ./limits { Limits, Tolerance }
import ./motion { Motion, is_preferred }
import ./search { Target, distance, is_centered, is_solution, meets, meets_all }

part proofs/priority

// `other` meets each of the first `count` targets that `chosen` meets.
pub spec fn gives_up_none(
  other: Motion,
  chosen: Motion,
  targets: [Target],
  count: Int,
  tolerance: Tolerance,
) -> Bool {
  every at in 0..min(count, targets.size) {
    if meets(chosen, targets[at], tolerance) { meets(other, targets[at], tolerance) }
  }
}

// A target is missed only if no allowed motion could meet it without giving up a higher one.
pub spec fn favors_higher(chosen: Motion, targets: [Target], limits: Limits) -> Bool {
  limits.allows(chosen.speed) and every at in 0..targets.size {
    every other: Motion {
      if limits.allows(other.speed)
          and meets(other, targets[at], limits.tolerance)
          and gives_up_none(other, chosen, targets, at, limits.tolerance) {
        meets(chosen, targets[at], limits.tolerance)
      }
    }
  }
}

pub spec fn targets_met(motion: Motion, targets: [Target], tolerance: Tolerance) -> [Target] {
  targets.filter(target => meets(motion, target, tolerance))
}

// Closeness is the sum of the degrees from every target, met or not. A tie goes by speed.
pub spec fn is_closer(chosen: Motion, other: Motion, targets: [Target]) -> Bool {
  lead = targets.sum(it => distance(other, it)) - targets.sum(it => distance(chosen, it))
  lead > 0 or lead == 0 and is_preferred(chosen.speed, other.speed)
}

// Each speed is judged from the start that's centered on the targets that are met. Leaning the
// start toward a missed one would blur the figures that work, for one that still wouldn't.
pub spec fn comes_closest(chosen: Motion, targets: [Target], limits: Limits) -> Bool {
  met = targets_met(chosen, targets, limits.tolerance)
  is_centered(chosen, met)
    and if not meets_all(chosen, targets, limits.tolerance) {
      every other: Motion {
        if is_solution(other, met, limits) and is_centered(other, met) {
          is_closer(chosen, other, targets)
        }
      }
    }
}
