// All that the designer has chosen. The hoops' motions follow from it, and aren't stored.
import ./formations { HoopCount }
import ./limits { Limits }
import ./motion { Beat, beats_per_loop }
import ./pins { Pins }
import ./scene { Style }

pub const min_seconds = 12
pub const max_seconds = 180

pub type Seconds = Int where min_seconds <= it <= max_seconds

pub data Design {
  pins: Pins = Pins(),
  hoops: HoopCount = 30,
  limits: Limits = Limits {},
  seconds: Seconds = 60,
  style: Style = Style {},
}

pub fn Design.describe_beat(self, beat: Beat) -> Text {
  seconds = F64(beat * @seconds) / F64(beats_per_loop)
  "Beat {beat} · {seconds.to_fixed(1)} s"
}
