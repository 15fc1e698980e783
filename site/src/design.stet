// All that the designer has chosen. The hoops' motions follow from it, and aren't stored.
import codec
import json { Json }
import ./formations { HoopCount }
import ./limits { Limits }
import ./motion { Tick, ticks_per_beat, ticks_per_loop }
import ./pins { Pin, Pins }
import ./scene { Style }

pub const min_seconds = 12
pub const max_seconds = 180

pub type Seconds = Int where min_seconds <= it <= max_seconds

pub data Design {
  pins: Pins = Pins(),
  hoops: HoopCount = 30,
  limits: Limits = Limits {},
  seconds: Seconds = 60,
  style: Style = Style {},
}

pub Design is Json

// The design with this pin added or changed, and last. It's none if the timeline refuses the pin.
// The page uses Ranked.with_pin, which may rank it higher.
pub fn Design.with_pin(self, pin: Pin) -> Design? {
  claim (result is not none) == @pins.accepts(pin)
  claim if result is some(it) {
    it.pins.all.has(pin) and it == Design { ..self, pins: it.pins }
  }

  var changed = self
  if changed.pins.put(pin) { changed } else { none }
}

pub fn Design.without_pin(self, id: Int) -> Design {
  claim result.pins.all == @pins.all.filter(pin => pin.id != id)
  claim result == Design { ..self, pins: result.pins }

  var changed = self
  changed.pins.remove(id)
  changed
}

pub fn Design.with_lock(self, id: Int, is_locked: Bool) -> Design {
  var changed = self
  changed.pins.set_locked(id, is_locked)
  changed
}

pub fn Design.describe_moment(self, tick: Tick) -> Text {
  beat = F64(tick) / F64(ticks_per_beat)
  seconds = F64(tick * @seconds) / F64(ticks_per_loop)
  "Beat {beat} · {seconds.to_fixed(1)} s"
}

// This is the part of a link that follows the #.
pub fn Design.to_link(self) -> Text { codec.base64(json.encode(self)) }

pub fn Design.from_link(fragment: Str) -> Design? {
  bytes = try codec.from_base64(fragment)
  json.try_decode<Design>(try bytes.utf8())
}
