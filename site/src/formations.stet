// The figures that can be pinned. Each gives every hoop a place of its own.
import ./motion { Angle, wrap }

pub const min_hoops = 12
pub const max_hoops = 48

pub type HoopCount = Int where min_hoops <= it <= max_hoops

// Each hoop is `step` degrees round from the one inside it, and the arms sway by up to `sway`.
pub table Formation | label: Str         | step: Int | sway: F64 {
  line              | "Line"             | 0         | 0.0
  wave              | "Wave"             | 0         | 27.0
  spiral            | "Spiral"           | 12        | 0.0
  bar               | "Bar"              | 180       | 0.0
  serpent           | "Serpent"          | 180       | 27.0
  galaxy            | "Galaxy"           | 186       | 0.0
  three_star        | "Three-armed star" | 120       | 0.0
  cross             | "Cross"            | 90        | 0.0
  five_star         | "Five-armed star"  | 72        | 0.0
  snowflake         | "Snowflake"        | 60        | 0.0
  pinwheel          | "Pinwheel"         | 123       | 0.0
  heart             | "Heart"            | 0         | 0.0
}

// Hoops are counted from 0, which is the innermost.
pub fn Formation.place(self, hoop: Size, hoops: HoopCount) -> Angle {
  outward = F64(hoop + 1) / F64(hoops)
  bend = match self {
    :heart => heart_side(outward) * if hoop % 2 == 0 { 1.0 } else { -1.0 }
    else => @sway * (outward * 540.0).to_radians().sin()
  }

  wrap(@step * wrap(hoop + 1) + bend.round().to_int_clamped(-180, 180))
}

// A heart's outline runs from its notch, at the center, to its tip, at the bottom.
fn heart_side(outward: F64) -> F64 { 180.0 * (1.0 - (1.0 - outward).pow(1.35)) }
