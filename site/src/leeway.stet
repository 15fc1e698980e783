// Where one more pin could go, given what the others already ask of the hoops.
import ./choice { keep_in_order }
import ./design { Design }
import ./formations { Formation }
import ./motion { Beat, Motion, Speed, beats_per_loop, top_speed }
import ./pins { Pin, max_pins }
import ./plan {
  favors_earlier_pins, find_misses, is_in_place, is_met, is_met_by, plan_motions, targets_for,
}
import ./priority { the_last_is_met_if_it_can_be }
import ./search { Target, is_solution, solution_at }

part proofs/leeway

// The targets that a hoop is bound to, and the speeds that they leave it.
data HoopLeeway { kept: List<Target>, speeds: List<Speed> }

spec fn HoopLeeway.is_true_to(self, design: Design, hoop: Size) -> Bool {
  every motion: Motion {
    is_open = favors_earlier_pins(design, hoop, motion)
    is_solution(motion, @kept, design.limits) == is_open
      and if is_open { @speeds.has(motion.speed) }
  }
}

pub type Leeway { pub readonly design: Design, hoops: List<HoopLeeway> }
  claim @hoops.size == @design.hoops
  claim every hoop, leeway in @hoops { leeway.is_true_to(@design, hoop) }

// A green mark promises that the timeline would take the pin, and every hoop would meet it.
pub spec fn would_be_met(design: Design, pin: Pin) -> Bool {
  design.with_pin(pin) is some(changed) and is_met(changed, pin)
}

// The hoop could meet this pin too, and give up none that it meets now.
spec fn has_room(design: Design, hoop: Size, pin: Pin) -> Bool {
  any motion: Motion {
    favors_earlier_pins(design, hoop, motion) and is_in_place(design, hoop, motion, pin)
  }
}

spec fn all_have_room(design: Design, pin: Pin) -> Bool {
  every hoop in 0..design.hoops { has_room(design, hoop, pin) }
}

pub fn Leeway.new(design: Design) -> Leeway {
  claim result.design == design

  Leeway { design, hoops: List.filled_by(design.hoops, hoop => leeway_of(design, hoop)) }
}

fn leeway_of(design: Design, hoop: Size) -> HoopLeeway {
  claim result.is_true_to(design, hoop)

  kept = keep_in_order(targets_for(design.pins.all, hoop, design.hoops), design.limits)
  var speeds = List<Speed>()
  for speed in -top_speed..=top_speed {
    invariant every motion: Motion {
      if motion.speed < speed and is_solution(motion, kept, design.limits) {
        speeds.has(motion.speed)
      }
    }

    if solution_at(speed, kept, design.limits) is not none { speeds.push(speed) }
  }

  HoopLeeway { kept, speeds }
}

fn Leeway.can_meet(self, hoop: Size, pin: Pin) -> Bool {
  proved require hoop < @hoops.size
  claim result == has_room(@design, hoop, pin)

  added = Target { beat: pin.beat, angle: pin.place(hoop, @design.hoops) }
  targets = @hoops[hoop].kept + [added]
  @hoops[hoop].speeds.any(speed => solution_at(speed, targets, @design.limits) is not none)
}

// How many hoops would miss this pin.
pub fn Leeway.misses(self, pin: Pin) -> Int {
  var misses = 0
  for hoop in 0..@hoops.size {
    if not @can_meet(hoop, pin) { misses += 1 }
  }

  misses
}

// This stops at the first hoop that would miss, so it's far quicker than counting them.
fn Leeway.fits(self, pin: Pin) -> Bool {
  claim result == all_have_room(@design, pin)

  for hoop in reverse 0..@hoops.size {
    if not @can_meet(hoop, pin) { return false }
  }

  true
}

// The pin as it would be on each free beat.
fn Leeway.placings(self, pin: Pin) -> List<Pin> {
  claim every it in result { it == Pin { ..pin, beat: it.beat } }
  claim every beat: Beat {
    result.has(Pin { ..pin, beat }) == (@design.pins.on_beat(beat) is none)
  }

  everywhere = List.filled_by(beats_per_loop, beat => Pin { ..pin, beat })
  everywhere.filter(it => @design.pins.on_beat(it.beat) is none)
}

fn Leeway.fitting_beats(self, pin: Pin) -> List<Beat> {
  claim every beat: Beat {
    result.has(beat)
      == (@design.pins.on_beat(beat) is none and all_have_room(@design, Pin { ..pin, beat }))
  }

  @placings(pin).filter(it => @fits(it)).map(it => it.beat)
}

// The other beats on which one of the design's pins would be met.
pub fn fitting_moves(design: Design, pin: Pin) -> List<Beat> {
  claim if design.pins.all.has(pin) {
    every beat: Beat {
      result.has(beat) == (beat != pin.beat and would_be_met(design, Pin { ..pin, beat }))
    }
  }

  beats = Leeway(design.without_pin(pin.id)).fitting_beats(pin)
  prove every beat: Beat {
    if design.pins.all.has(pin) and beat != pin.beat {
      beats.has(beat) == would_be_met(design, Pin { ..pin, beat })
    }
  } by {
    room_foretells_the_plan(design, Pin { ..pin, beat })
  }

  beats.filter(beat => beat != pin.beat)
}

// Moving a pin puts it behind the others, so its own beat is judged by the motions as they stand.
pub fn green_beats(design: Design, motions: [Motion], id: Int) -> List<Beat> {
  claim never panics
  claim if design.pins.with_id(id) is some(pin) and motions == plan_motions(design) {
    every beat: Beat {
      result.has(beat) == would_be_met(design, Pin { ..pin, beat })
    }
  }

  pin = design.pins.with_id(id) else return []
  var beats = fitting_moves(design, pin)
  if find_misses(design, motions, pin).is_empty() { beats.push(pin.beat) }
  beats
}

fn new_pin(design: Design, formation: Formation) -> Pin {
  claim result.formation == formation and every pin in design.pins.all { pin.id != result.id }

  Pin { id: design.pins.unused_id(), formation, beat: 0 }
}

// The page may move or mirror a new pin to make it fit, but doesn't turn it.
spec fn is_placing(placing: Pin, pin: Pin) -> Bool {
  placing.id == pin.id and placing.formation == pin.formation and placing.turn == pin.turn
}

spec fn has_a_place(design: Design, pin: Pin) -> Bool {
  any placing: Pin { is_placing(placing, pin) and would_be_met(design, placing) }
}

fn Leeway.placings_either_way(self, pin: Pin) -> List<Pin> {
  claim every it: Pin {
    result.has(it) == (is_placing(it, pin) and @design.pins.on_beat(it.beat) is none)
  }

  @placings(Pin { ..pin, is_mirrored: false }) + @placings(Pin { ..pin, is_mirrored: true })
}

// Whether the formation has a green dot on the shelf.
pub fn Leeway.fits_somewhere(self, formation: Formation) -> Bool {
  claim result == has_a_place(@design, new_pin(@design, formation))

  pin = new_pin(@design, formation)
  proof room_foretells_a_new_pin(@design, pin)
  @design.pins.all.size < max_pins and @placings_either_way(pin).any(it => @fits(it))
}

// A new pin goes where the fewest hoops miss it, and then as far from the others as it can.
pub fn Leeway.best_placing(self, formation: Formation) -> Pin {
  claim is_placing(result, new_pin(@design, formation))
  claim @design.pins.on_beat(result.beat) is none
  claim if has_a_place(@design, new_pin(@design, formation)) { would_be_met(@design, result) }

  pin = new_pin(@design, formation)
  proof room_foretells_a_new_pin(@design, pin)
  placings = @placings_either_way(pin).sorted_by(it => -@clearance(it.beat))
  prove every it: Pin {
    if is_placing(it, pin) and would_be_met(@design, it) { placings.has(it) }
  }

  if placings.first_where(it => @fits(it)) is some(fitting) { return fitting }
  placings.min_by(it => @misses(it)) else panic("there are more beats than pins")
}

fn Leeway.clearance(self, beat: Beat) -> Int {
  @design.pins.all.map(pin => beats_apart(pin.beat, beat)).min() else beats_per_loop
}

// The loop's last beat is next to its first.
pub fn beats_apart(a: Beat, b: Beat) -> Int {
  claim result == min((a - b).floor_mod(beats_per_loop), (b - a).floor_mod(beats_per_loop))

  min((a - b).abs(), beats_per_loop - (a - b).abs())
}
