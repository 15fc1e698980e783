// Which arm of a formation each hoop is on, where that isn't the usual one.
import json { Json }

pub const max_arms = 6

pub type ArmCount = Int where 1 <= it <= max_arms

// Arms are numbered clockwise, from the one that starts at the top.
pub type Arm = Int where 0 <= it < max_arms

// `arms` has each hoop's arm, from the innermost hoop outward.
pub type Deal { pub readonly arm_count: ArmCount, pub readonly arms: List<Arm> }
  claim is_sound(@arm_count, @arms)

pub Deal is Json

pub fn Deal.of(arm_count: ArmCount, arms: List<Arm>) -> Deal? {
  claim (result is not none) == is_sound(arm_count, arms)
  claim if result is some(deal) { deal.arm_count == arm_count and deal.arms == arms }

  if is_sound(arm_count, arms) { Deal { arm_count, arms } } else { none }
}

// There are arms to choose from, every hoop is on one of them, and none is thin.
fn is_sound(arm_count: ArmCount, arms: [Arm]) -> Bool {
  claim result
    == (arm_count > 1 and arms.all(arm => arm < arm_count) and has_no_thin_arm(arm_count, arms))

  if arm_count == 1 or arms.any(arm => arm >= arm_count) { return false }
  for from in 0..=arms.size - 2 * arm_count {
    for arm in 0..arm_count {
      if not arms[from..from + 2 * arm_count].has(arm) { return false }
    }
  }

  true
}

// With N arms, any 2N neighboring hoops have a place on every arm.
pub spec fn has_no_thin_arm(arm_count: ArmCount, arms: [Arm]) -> Bool {
  every from in 0..=arms.size - 2 * arm_count {
    every arm in 0..arm_count {
      any hoop in from..from + 2 * arm_count { arms[hoop] == arm }
    }
  }
}
