// Where a pin would be met: the green beats, the formations' dots, and where a new pin lands.
import ./design { Design }
import ./formations { Formation }
import ./leeway { Leeway, all_have_room }
import ./motion { Beat, beats_per_loop }
import ./pins { Pin, max_pins }
import ./plan { is_met }
import ./ranking { Ranked }

// A green mark promises that the timeline would take the pin, and every hoop would meet it.
pub spec fn would_be_met(ranked: Ranked, pin: Pin) -> Bool {
  ranked.with_pin(pin) is some(changed) and is_met(changed, pin)
}

// The pin as it would be on each free beat.
fn placings(design: Design, pin: Pin) -> List<Pin> {
  claim every it in result { it == Pin { ..pin, beat: it.beat } }
  claim every beat: Beat {
    result.has(Pin { ..pin, beat }) == (design.pins.on_beat(beat) is none)
  }

  everywhere = List.filled_by(beats_per_loop, beat => Pin { ..pin, beat })
  everywhere.filter(it => design.pins.on_beat(it.beat) is none)
}

// The other beats on which one of the design's pins would be met.
pub fn fitting_moves(ranked: Ranked, pin: Pin) -> List<Beat> {
  claim if ranked.design.pins.all.has(pin) {
    every beat: Beat {
      result.has(beat) == (beat != pin.beat and would_be_met(ranked, Pin { ..pin, beat }))
    }
  }

  leeway = ranked.leeway_for(pin.id)
  placings(ranked.design, pin).filter(it => leeway.fits(it)).map(it => it.beat)
}

// A pin that's left on its own beat keeps its rank, so that beat is green only if it's met now.
pub fn green_beats(ranked: Ranked, id: Int) -> List<Beat> {
  claim never panics
  claim if ranked.design.pins.with_id(id) is some(pin) {
    every beat: Beat {
      result.has(beat) == would_be_met(ranked, Pin { ..pin, beat })
    }
  }

  pin = ranked.design.pins.with_id(id) else return []
  var beats = fitting_moves(ranked, pin)
  if not ranked.missed.has(pin) { beats.push(pin.beat) }
  beats
}

fn new_pin(design: Design, formation: Formation) -> Pin {
  claim result.deal is none
  claim result.formation == formation and every pin in design.pins.all { pin.id != result.id }

  Pin { id: design.pins.unused_id(), formation, beat: 0 }
}

// The page may move or mirror a new pin to make it fit, but doesn't turn it.
spec fn is_placing(placing: Pin, pin: Pin) -> Bool {
  (placing.id, placing.formation, placing.turn) == (pin.id, pin.formation, pin.turn)
    and (placing.is_locked, placing.deal) == (pin.is_locked, pin.deal)
}

spec fn has_a_place(ranked: Ranked, formation: Formation) -> Bool {
  pin = new_pin(ranked.design, formation)
  any placing: Pin { is_placing(placing, pin) and would_be_met(ranked, placing) }
}

fn placings_either_way(design: Design, pin: Pin) -> List<Pin> {
  claim every it: Pin {
    result.has(it) == (is_placing(it, pin) and design.pins.on_beat(it.beat) is none)
  }

  placings(design, Pin { ..pin, is_mirrored: false })
    + placings(design, Pin { ..pin, is_mirrored: true })
}

// The formations that have a green dot on the shelf.
pub fn fitting_formations(ranked: Ranked) -> List<Formation> {
  claim every formation: Formation { result.has(formation) == has_a_place(ranked, formation) }

  leeway = ranked.leeway_for(ranked.design.pins.unused_id())
  Formation.all.filter(formation => fits_somewhere(ranked, leeway, formation))
}

fn fits_somewhere(ranked: Ranked, leeway: Leeway, formation: Formation) -> Bool {
  proved require leeway == ranked.leeway_for(ranked.design.pins.unused_id())
  claim result == has_a_place(ranked, formation)

  design = ranked.design
  pin = new_pin(design, formation)
  proof a_new_pin_needs_a_free_beat(design, pin)
  prove every it: Pin {
    if is_placing(it, pin) {
      would_be_met(ranked, it) == (design.accepts(it) and all_have_room(leeway.design, it))
    }
  }

  design.pins.all.size < max_pins and placings_either_way(design, pin).any(it => leeway.fits(it))
}

proof fn a_new_pin_needs_a_free_beat(design: Design, pin: Pin) {
  require pin.deal is none and every other in design.pins.all { other.id != pin.id }
  claim every it: Pin {
    if is_placing(it, pin) {
      design.accepts(it)
        == (design.pins.all.size < max_pins and design.pins.on_beat(it.beat) is none)
    }
  }
}

// A new pin goes where the fewest hoops miss it, and then as far from the others as it can.
pub fn best_placing(ranked: Ranked, formation: Formation) -> Pin {
  claim is_placing(result, new_pin(ranked.design, formation))
  claim ranked.design.pins.on_beat(result.beat) is none
  claim if has_a_place(ranked, formation) { would_be_met(ranked, result) }

  design = ranked.design
  pin = new_pin(design, formation)
  choices = placings_either_way(design, pin).sorted_by(it => -clearance(design, it.beat))
  leeway = ranked.leeway_for(pin.id)
  if choices.first_where(it => leeway.fits(it)) is some(fitting) { return fitting }

  // One that fits nowhere goes last, so the missed pins have their pick of the hoops too.
  behind_all = Leeway(design)
  choices.min_by(it => behind_all.misses(it)) else panic("there are more beats than pins")
}

fn clearance(design: Design, beat: Beat) -> Int {
  design.pins.all.map(pin => beats_apart(pin.beat, beat)).min() else beats_per_loop
}

// The loop's last beat is next to its first.
pub fn beats_apart(a: Beat, b: Beat) -> Int {
  claim result == min((a - b).floor_mod(beats_per_loop), (b - a).floor_mod(beats_per_loop))

  min((a - b).abs(), beats_per_loop - (a - b).abs())
}
