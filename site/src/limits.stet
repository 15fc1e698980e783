// What the designer allows the search to do.
import ./motion { Speed, top_speed }

pub const max_tolerance = 20

// A speed without its direction.
pub type Pace = Int where 0 <= it <= top_speed

// How many degrees a hoop may be from its place, and still have met the appointment.
pub type Tolerance = Int where 0 <= it <= max_tolerance

pub table Direction | label: Str {
  either            | "Either way"
  clockwise         | "Clockwise"
  counterclockwise  | "Counterclockwise"
}

pub data Limits {
  slowest: Pace = 1,
  fastest: Pace = 36,
  direction: Direction = :clockwise,
  tolerance: Tolerance = 5,
} where slowest <= fastest

pub fn Limits.allows(self, speed: Speed) -> Bool {
  // Every claim on the search leans on this function, so it has a claim of its own.
  spec is_wrong_way =
    @direction == :clockwise and speed < 0 or @direction == :counterclockwise and speed > 0
  claim result == (@slowest <= speed.abs() <= @fastest and not is_wrong_way)

  match @direction {
    :either => @slowest <= speed.abs() <= @fastest
    :clockwise => @slowest <= speed <= @fastest
    :counterclockwise => @slowest <= -speed <= @fastest
  }
}

pub fn Limits.slowest_speed(self) -> Speed {
  if @direction == :counterclockwise { -@slowest } else { @slowest }
}
