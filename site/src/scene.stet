// Where things are drawn. A picture is a square from -500 to 500, with y going down.
import ./motion { Motion, Tick }

pub table Layout | label: Str {
  rings          | "Rings"
  petals         | "Petals"
  rows           | "Rows"
}

// The hues run from the innermost hoop to the outermost.
pub table Colors | label: Str | inner_hue: F64 | outer_hue: F64 {
  aurora         | "Aurora"   | 150.0          | 335.0
  ember          | "Ember"    | 415.0          | 325.0
  glacier        | "Glacier"  | 165.0          | 235.0
}

pub fn Colors.hue(self, out: F64) -> Int {
  (@inner_hue + (@outer_hue - @inner_hue) * out).to_int_clamped(0, 720) % 360
}

pub data Style { layout: Layout = :rings, colors: Colors = :aurora, has_thread: Bool = true }

const near_lightness = 68.0

// `lightness` is that of its outline, in percent.
pub data Circle { x: F64, y: F64, radius: F64, lightness: F64 = near_lightness }

pub data Hoop { circle: Circle, hue: Int }

// How far out a hoop is, from nearly 0 for the first to 1 for the last.
pub fn outward(hoop: Int, hoops: Int) -> F64 { F64(hoop + 1) / F64(hoops) }

pub fn Layout.circle(self, out: F64, degrees: F64) -> Circle {
  (across, up) = (degrees.to_radians().sin(), degrees.to_radians().cos())
  (x, y, radius) = match self {
    :rings => (440.0 * out * across, -440.0 * out * up, 8.0 + 32.0 * out)
    :petals => (310.0 * out * across, -310.0 * out * up, 170.0 * out)
    // A row is a ring seen edge on, so its hoop shrinks as it swings away.
    :rows => (440.0 * across, 900.0 * out - 465.0, 26.0 + 16.0 * up)
  }

  // On the far side of a row it also pales to white, or it would be lost behind the near hoops.
  behind = if self == :rows { max(0.0, -up) } else { 0.0 }
  lightness = near_lightness + (100.0 - near_lightness) * behind
  Circle { x: tidy(x), y: tidy(y), radius: tidy(radius), lightness: tidy(lightness) }
}

// Adding zero turns -0 into 0.
fn tidy(length: F64) -> F64 { length.round_to(2) + 0.0 }

// `angles` has each hoop's phase in degrees.
pub fn arrange(angles: [F64], style: Style) -> List<Hoop> {
  List.filled_by(angles.size, hoop => {
    out = outward(hoop, angles.size)
    Hoop { circle: style.layout.circle(out, angles[hoop]), hue: style.colors.hue(out) }
  })
}

pub fn hoops_at(motions: [Motion], tick: Tick, style: Style) -> List<Hoop> {
  arrange(motions.map(motion => F64(motion.phase_at(tick)) / 1000.0), style)
}

// The points of a line through the hoops' centers.
pub fn thread_points(hoops: [Hoop]) -> Text {
  hoops.map(hoop => "{hoop.circle.x},{hoop.circle.y}").join(" ")
}
