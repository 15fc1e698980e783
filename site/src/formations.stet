// The figures that can be pinned. Each gives every hoop a place of its own.
import ./deals { Arm, ArmCount }
import ./motion { Angle, wrap }
import ./order { Figure }

pub const min_hoops = 12
pub const max_hoops = 48

pub type HoopCount = Int where min_hoops <= it <= max_hoops

// Each hoop is `step` degrees round from the one inside it, and the arms sway by up to `sway`.
// `arms` counts those that are alike but for a turn, which a heart's two sides aren't.
pub table Formation | label: Str         | step: Int | sway: F64 | arms: ArmCount {
  line              | "Line"             | 0         | 0.0       | 1
  wave              | "Wave"             | 0         | 27.0      | 1
  spiral            | "Spiral"           | 12        | 0.0       | 1
  bar               | "Bar"              | 180       | 0.0       | 2
  serpent           | "Serpent"          | 180       | 27.0      | 2
  galaxy            | "Galaxy"           | 186       | 0.0       | 2
  three_star        | "Three-armed star" | 120       | 0.0       | 3
  cross             | "Cross"            | 90        | 0.0       | 4
  five_star         | "Five-armed star"  | 72        | 0.0       | 5
  snowflake         | "Snowflake"        | 60        | 0.0       | 6
  pinwheel          | "Pinwheel"         | 123       | 0.0       | 3
  heart             | "Heart"            | 0         | 0.0       | 1
}

// What the contact sheet calls a formation, however it's dealt, turned, mirrored or blurred.
pub table figure_of(formation: Formation) -> Figure {
  :line              => Figure { arms: 1, shape: :straight }
  :bar               => Figure { arms: 2, shape: :straight }
  :three_star        => Figure { arms: 3, shape: :straight }
  :cross             => Figure { arms: 4, shape: :straight }
  :five_star         => Figure { arms: 5, shape: :straight }
  :snowflake         => Figure { arms: 6, shape: :straight }
  :wave              => Figure { arms: 1, shape: :curved }
  :serpent or :heart => Figure { arms: 2, shape: :curved }
  :spiral            => Figure { arms: 1, shape: :spiral }
  :galaxy            => Figure { arms: 2, shape: :spiral }
  :pinwheel          => Figure { arms: 3, shape: :spiral }
}

// Hoops are counted from 0, which is the innermost. They usually go round the arms in turn.
pub fn Formation.usual_arm(self, hoop: Size) -> Arm { (hoop + 1) % @arms }

// The hoop's place on its usual arm.
pub fn Formation.place(self, hoop: Size, hoops: HoopCount) -> Angle {
  outward = F64(hoop + 1) / F64(hoops)
  bend = match self {
    :heart => heart_side(outward) * if hoop % 2 == 0 { 1.0 } else { -1.0 }
    else => @sway * (outward * 540.0).to_radians().sin()
  }

  wrap(@step * wrap(hoop + 1) + bend.round().to_int_clamped(-180, 180))
}

// The hoop's matching place on any arm.
pub fn Formation.place_on(self, arm: Arm, hoop: Size, hoops: HoopCount) -> Angle {
  wrap(@place(hoop, hoops) + (arm - @usual_arm(hoop)) * (360 / @arms))
}

// A heart's outline runs from its notch, at the center, to its tip, at the bottom.
fn heart_side(outward: F64) -> F64 { 180.0 * (1.0 - (1.0 - outward).pow(1.35)) }
