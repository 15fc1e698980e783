// All that the designer has chosen. The hoops' motions follow from it, and aren't stored.
import ./formations { HoopCount }
import ./limits { Limits }
import ./pins { Pins }

pub const min_seconds = 12
pub const max_seconds = 180

pub type Seconds = Int where min_seconds <= it <= max_seconds

pub data Design {
  pins: Pins = Pins(),
  hoops: HoopCount = 30,
  limits: Limits = Limits {},
  seconds: Seconds = 60,
}
