// All that the designer has chosen. The hoops' motions follow from it, and aren't stored.
import codec
import json { Json }
import ./deals { Arm, Deal, has_no_thin_arm }
import ./formations { Formation, HoopCount }
import ./limits { Limits }
import ./motion { Tick, ticks_per_beat, ticks_per_loop }
import ./pins { Pin, Pins }
import ./scene { Style }

pub const min_seconds = 12
pub const max_seconds = 180

pub type Seconds = Int where min_seconds <= it <= max_seconds

pub data Design {
  pins: Pins = Pins(),
  hoops: HoopCount = 30,
  limits: Limits = Limits {},
  seconds: Seconds = 60,
  style: Style = Style {},
} where pins.all.all(pin => pin.suits(hoops))

pub Design is Json

pub spec fn Design.accepts(self, pin: Pin) -> Bool { @pins.accepts(pin) and pin.suits(@hoops) }

// The design with this pin added or changed, and last. It's none if the timeline refuses the pin.
// The page uses Ranked.with_pin, which may rank it higher.
pub fn Design.with_pin(self, pin: Pin) -> Design? {
  claim (result is not none) == @accepts(pin)
  claim if result is some(it) {
    it.pins.all.has(pin) and it == Design { ..self, pins: it.pins }
  }

  var pins = @pins
  if pin.suits(@hoops) and pins.put(pin) { Design { ..self, pins } } else { none }
}

pub fn Design.without_pin(self, id: Int) -> Design {
  claim result.pins.all == @pins.all.filter(pin => pin.id != id)
  claim result == Design { ..self, pins: result.pins }

  var changed = self
  changed.pins.remove(id)
  changed
}

pub fn Design.with_lock(self, id: Int, is_locked: Bool) -> Design {
  var changed = self
  changed.pins.set_locked(id, is_locked)
  changed
}

// Another number of hoops takes every deal off.
pub fn Design.with_hoops(self, hoops: HoopCount) -> Design {
  claim result == Design { ..self, hoops, pins: result.pins }
  claim result.pins.all
    == if hoops == @hoops { @pins.all } else { @pins.all.map(pin => Pin { ..pin, deal: none }) }

  var pins = @pins
  if hoops != @hoops { pins.remove_deals() }
  Design { ..self, hoops, pins }
}

// Whether it's dealt or not, in a formation of N arms any 2N neighbors have a place on every arm.
pub proof fn no_arm_is_thin(design: Design, pin: Pin, from: Size, arm: Arm) {
  spec neighbors = 2 * pin.formation.arms

  require design.pins.all.has(pin) and arm < pin.formation.arms and from + neighbors <= design.hoops

  claim any hoop in from..from + neighbors {
    pin.place(hoop, design.hoops) == pin.place_on(arm, hoop, design.hoops)
  }

  if pin.deal is some(deal) {
    prove deal.arms.size == design.hoops and has_no_thin_arm(deal.arm_count, deal.arms)
    prove any hoop in from..from + neighbors { deal.arms[hoop] == arm }
  } else {
    hoop = from + (arm - from - 1).floor_mod(pin.formation.arms)
    prove pin.place(hoop, design.hoops) == pin.place_on(arm, hoop, design.hoops)
  }
}

// Trying a formation loses a deal only if no deal for it could leave each hoop on its arm.
pub proof fn no_deal_is_lost_needlessly(design: Design, pin: Pin, formation: Formation) {
  require design.pins.all.has(pin)

  claim if pin.deal is some(deal) and Deal.of(formation.arms, deal.arms) is not none {
    pin.with_formation(formation).deal == deal
  }
}

pub fn Design.describe_moment(self, tick: Tick) -> Text {
  beat = F64(tick) / F64(ticks_per_beat)
  seconds = F64(tick * @seconds) / F64(ticks_per_loop)
  "Beat {beat} · {seconds.to_fixed(1)} s"
}

// This is the part of a link that follows the #.
pub fn Design.to_link(self) -> Text { codec.base64(json.encode(self)) }

pub fn Design.from_link(fragment: Str) -> Design? {
  bytes = try codec.from_base64(fragment)
  json.try_decode<Design>(try bytes.utf8())
}
