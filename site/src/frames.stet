// Chooses the moments for the contact sheet.
import ./design { Design }
import ./formations { Formation, figure_of }
import ./moments { competes, competing_moments }
import ./motion { Motion, Tick }
import ./order { Reading, read_moment }
import ./pins { Pin }
import ./plan {
  find_misses, is_met, plan_motions, the_first_pin_is_met, unpinned_hoops_start_in_line,
}

const max_frames = 12

// Below this, the eye sees no figure.
const least_order = 75

// A frame on a met pin's beat is marked with that pin's formation.
pub type Frame { pub readonly reading: Reading, pub readonly mark: Formation? }
  // Wherever a frame is shown, its caption can't contradict its mark.
  claim if @mark is some(formation) { @reading.figure == figure_of(formation) }

// A loop repeats its figures, so each is shown once, at its best. `pin_ticks` has the beats of all
// the pins, met or missed, which win a tie.
fn most_orderly(readings: [Reading], pin_ticks: [Tick]) -> List<Reading> {
  claim result.size <= 12
  claim every pick in result { readings.has(pick) and pick.order >= 75 }
  claim shows_each_figure_once(result)
  claim every reading in readings { is_accounted_for(reading, result, pin_ticks) }

  best_first = readings.sorted_by(it => (100 - it.order, not pin_ticks.has(it.tick)))
  var chosen = List<Reading>()
  for at, reading in best_first {
    invariant every done in best_first[..at] { is_accounted_for(done, chosen, pin_ticks) }
    invariant every pick in chosen {
      every later in at..best_first.size { is_as_good(pick, best_first[later], pin_ticks) }
    }

    is_new = chosen.all(pick => pick.figure != reading.figure)
    if is_new and reading.order >= least_order and chosen.size < max_frames { chosen.push(reading) }
  }

  chosen
}

spec fn shows_each_figure_once(chosen: [Reading]) -> Bool {
  every i, pick in chosen {
    every j, other in chosen { i == j or pick.figure != other.figure }
  }
}

// The more orderly moment is the better, and a beat that has a pin wins a tie.
spec fn is_as_good(pick: Reading, other: Reading, pin_ticks: [Tick]) -> Bool {
  pick.order > other.order
    or pick.order == other.order and (pin_ticks.has(pick.tick) or not pin_ticks.has(other.tick))
}

// A moment is only left out for a better one, or because it's disorderly.
spec fn is_accounted_for(reading: Reading, chosen: [Reading], pin_ticks: [Tick]) -> Bool {
  reading.order < 75
    or chosen.any(pick => pick.figure == reading.figure and is_as_good(pick, reading, pin_ticks))
    or chosen.size == 12 and chosen.all(pick => is_as_good(pick, reading, pin_ticks))
}

fn met_pins(design: Design, motions: [Motion]) -> List<Pin> {
  proved require motions == plan_motions(design)
  claim every pin: Pin {
    result.has(pin) == (design.pins.all.has(pin) and is_met(design, pin))
  }

  design.pins.all.filter(pin => find_misses(design, motions, pin).is_empty())
}

// Blur can throw off the count of arms, so a marked frame takes its formation's own figure.
fn frame_for(reading: Reading, met: [Pin]) -> Frame {
  pin = met.first_where(it => it.tick() == reading.tick) else return Frame { reading, mark: none }
  Frame { reading: Reading { ..reading, figure: figure_of(pin.formation) }, mark: pin.formation }
}

spec fn is_frame_of(frame: Frame, pin: Pin) -> Bool {
  frame.reading.tick == pin.beat * 1000 and frame.mark == pin.formation
}

// A pin changes no moment's order, and no figure but that of its own beat.
spec fn is_read_from(reading: Reading, motions: [Motion], met: [Pin]) -> Bool {
  seen = read_moment(motions, reading.tick)
  reading.order == seen.order
    and (reading == seen or met.any(pin => reading.tick == pin.beat * 1000))
}

// Each moment that competes for the sheet, as the frame that it would be.
fn candidate_frames(motions: [Motion], met: [Pin]) -> List<Frame> {
  proved require every pin in met {
    every other in met { pin == other or pin.beat != other.beat }
  }

  claim every i in 1..result.size { result[i - 1].reading.tick < result[i].reading.tick }
  claim every pin in met { result.any(frame => is_frame_of(frame, pin)) }
  claim every frame in result {
    frame.mark is none or met.any(pin => is_frame_of(frame, pin))
  }

  claim every frame in result { is_read_from(frame.reading, motions, met) }

  prove every pin in met { competes(motions, met.map(it => it.beat), pin.tick()) }
  competing_moments(motions, met.map(pin => pin.beat)).map(reading => frame_for(reading, met))
}

fn best_of(candidates: [Frame], design: Design) -> List<Reading> {
  claim every reading in result { candidates.any(frame => frame.reading == reading) }
  claim if candidates.any(frame => frame.reading.order >= 75) { not result.is_empty() }

  most_orderly(candidates.map(frame => frame.reading), design.pins.all.map(pin => pin.tick()))
}

// A frame is either marked with the name of a met pin on its beat, or is among the best.
spec fn is_earned(frame: Frame, best: [Reading], met: [Pin]) -> Bool {
  if frame.mark is none { best.has(frame.reading) } else { met.any(pin => is_frame_of(frame, pin)) }
}

pub type Sheet { pub readonly frames: List<Frame> }
  claim not @frames.is_empty()

// The most orderly moments, and each met pin whatever its order or figure.
pub fn Sheet.new(design: Design) -> Sheet {
  spec played = plan_motions(design)
  claim every i in 1..result.frames.size {
    result.frames[i - 1].reading.tick < result.frames[i].reading.tick
  }

  spec met = met_pins(design, played)
  claim every frame in result.frames { is_read_from(frame.reading, played, met) }

  // It has each met pin, by name, and the most orderly of the moments that compete, and no more.
  spec chosen = best_of(candidate_frames(played, met), design)
  claim every pin in met { result.frames.any(frame => is_frame_of(frame, pin)) }
  claim every reading in chosen { result.frames.any(frame => frame.reading == reading) }
  claim every frame in result.frames { is_earned(frame, chosen, met) }

  motions = plan_motions(design)
  candidates = candidate_frames(motions, met_pins(design, motions))
  best = best_of(candidates, design)

  // There's always something to show, since the highest ranked pin is met.
  proof the_first_pin_is_met(design)

  // And with no pins, the hoops start in perfect order.
  proof unpinned_hoops_start_in_line(design)
  prove if design.pins.all.is_empty() { not best.is_empty() } else { met.has(design.pins.all[0]) }
  Sheet { frames: candidates.filter(frame => frame.mark is not none or best.has(frame.reading)) }
}
