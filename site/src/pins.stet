// The appointments on the timeline. Only the designer changes them, through the methods here.
import json { Json }
import ./deals { Arm, Deal }
import ./formations { Formation, HoopCount }
import ./motion { Angle, Beat, Tick, beats_per_loop, ticks_per_beat, wrap }

pub const max_pins = 8

// A pin is turned by this many degrees at a time.
pub const turn_step = 30

pub data Pin {
  key id: Int,
  formation: Formation,
  beat: Beat,
  turn: Angle = 0,
  is_mirrored: Bool = false,
  // No offer moves a locked pin, though the designer can.
  is_locked: Bool = false,
  // Without a deal, each hoop is on its usual arm.
  deal: Deal? = none,
} where deal is none or deal?.arm_count == formation.arms

pub fn Pin.tick(self) -> Tick { @beat * ticks_per_beat }

// A deal carries over to a formation with as many arms, and would suit no other.
pub fn Pin.with_formation(self, formation: Formation) -> Pin {
  claim (
    result.id,
    result.formation,
    result.beat,
    result.turn,
    result.is_mirrored,
    result.is_locked,
  ) == (@id, formation, @beat, @turn, @is_mirrored, @is_locked)
  claim if formation.arms == @formation.arms { result.deal == @deal } else { result.deal is none }

  Pin { ..self, formation, deal: if @deal?.arm_count == formation.arms { @deal } else { none } }
}

// A deal is made for one number of hoops.
pub fn Pin.suits(self, hoops: HoopCount) -> Bool { @deal is none or @deal?.arms.size == hoops }

pub fn Pin.arm_of(self, hoop: Size) -> Arm { @deal?.arms.get(hoop) else @formation.usual_arm(hoop) }

pub fn Pin.place(self, hoop: Size, hoops: HoopCount) -> Angle {
  // A pin from before there were deals asks for just what it did then.
  spec usual = @formation.place(hoop, hoops)
  claim if @deal is none {
    result == wrap(@turn + if @is_mirrored { -usual } else { usual })
  }

  @place_on(@arm_of(hoop), hoop, hoops)
}

pub fn Pin.place_on(self, arm: Arm, hoop: Size, hoops: HoopCount) -> Angle {
  angle = @formation.place_on(arm, hoop, hoops)
  wrap(@turn + if @is_mirrored { -angle } else { angle })
}

// They're listed by rank, not by beat. Where they conflict, the higher wins, which is the one
// nearer the front. ranking.stet decides the ranks.
pub type Pins { pub readonly all: List<Pin> }
  claim @all.size <= max_pins
  // allow(slow-guard): the claim above is tested first, and allows only a few pins.
  claim every lower in 0..@all.size {
    every higher in 0..lower {
      @all[higher].id != @all[lower].id and @all[higher].beat != @all[lower].beat
    }
  }

pub Pins is Json

pub fn Pins.new() -> Pins { Pins { all: [] } }

// This leaves out any pin that `put` refuses.
pub fn Pins.from(pins: [Pin]) -> Pins {
  var placed = Pins()
  for pin in pins { _ = placed.put(pin) }
  placed
}

pub fn Pins.with_id(self, id: Int) -> Pin? { @all.first_where(pin => pin.id == id) }

pub fn Pins.on_beat(self, beat: Beat) -> Pin? { @all.first_where(pin => pin.beat == beat) }

pub fn Pins.in_time_order(self) -> List<Pin> { @all.sorted_by(pin => pin.beat) }

// After the last pin comes the first again.
pub fn Pins.next_after(self, beat: Beat) -> Pin? {
  @all.min_by(pin => (pin.beat - beat - 1).floor_mod(beats_per_loop))
}

pub fn Pins.unused_id(self) -> Int {
  claim every pin in @all { pin.id != result }

  var id = 0
  while @with_id(id) is not none { id += 1 }
  id
}

// The other pins leave room for this one, and its beat free.
pub spec fn Pins.accepts(self, pin: Pin) -> Bool {
  rest = @all.filter(other => other.id != pin.id)
  rest.size < max_pins and rest.all(other => other.beat != pin.beat)
}

// Adds a pin, or replaces the one that has its id. A changed pin goes last, so that it's the one to
// show any miss that it causes. Returns false if its beat is taken, or there's no room.
pub fn Pins.put(edit self, pin: Pin) -> Bool {
  spec rest = (old @all).filter(other => other.id != pin.id)
  claim result == (old self).accepts(pin)
  claim if result { @all.has(pin) } else { identical(self, old self) }
  claim every other in old @all { other.id == pin.id or @all.has(other) }
  claim every other in @all { other == pin or (old @all).has(other) }

  // The others keep their order, and a pin that hasn't changed keeps its place among them.
  claim if (old @all).has(pin) { @all == old @all } else if result { @all == rest + [pin] }

  if @all.has(pin) { return true }
  var others = copy self
  others.remove(pin.id)
  if others.all.size == max_pins or others.all.any(other => other.beat == pin.beat) { return false }
  @all = others.all + [pin]
  true
}

// Unlike any other change to a pin, this leaves it where it is among the others.
pub fn Pins.set_locked(edit self, id: Int, is_locked: Bool) {
  claim @all.size == (old @all).size
  claim every at, pin in old @all {
    @all[at] == if pin.id == id { Pin { ..pin, is_locked } } else { pin }
  }

  @all = @all.map(pin => if pin.id == id { Pin { ..pin, is_locked } } else { pin })
}

pub fn Pins.remove_deals(edit self) {
  claim @all == (old @all).map(pin => Pin { ..pin, deal: none })

  @all = @all.map(pin => Pin { ..pin, deal: none })
}

pub fn Pins.remove(edit self, id: Int) {
  claim @all == (old @all).filter(pin => pin.id != id)

  @all.retain(pin => pin.id != id)
}

pub fn Pins.remove_all(edit self, pins: [Pin]) {
  claim @all == (old @all).filter(pin => not pins.has(pin))

  @all.retain(pin => not pins.has(pin))
}

// Moves these pins behind the rest. Each group keeps its own order.
pub fn Pins.put_last(edit self, pins: [Pin]) {
  claim is_permutation(@all, old @all)

  @all = @all.filter(it => not pins.has(it)) + @all.filter(it => pins.has(it))
}
