// Chooses the moments for the contact sheet.
import ./design { Design }
import ./formations { Formation, figure_of }
import ./moments { competes, competing_moments }
import ./motion { Motion, Tick }
import ./order { Reading, read_moment }
import ./pins { Pin }
import ./plan {
  find_misses, is_met, plan_motions, the_first_pin_is_met, unpinned_hoops_start_in_line,
}

const max_frames = 12

// Below this, the eye sees no figure.
const least_order = 75

// `pinned` is the formation of the met pin that's on the frame's beat, if there is one.
pub type Frame { pub readonly reading: Reading, pub readonly pinned: Formation? }
  // Wherever a frame is shown, its caption can't contradict its mark.
  claim if @pinned is some(formation) { @reading.figure == figure_of(formation) }

// A loop repeats its figures, so each is shown once, at its best. A pinned beat wins a tie.
fn most_orderly(readings: [Reading], pinned: [Tick]) -> List<Reading> {
  claim result.size <= 12
  claim every frame in result { readings.has(frame) and frame.order >= 75 }
  claim shows_each_figure_once(result)
  claim every reading in readings { is_accounted_for(reading, result, pinned) }

  ranked = readings.sorted_by(it => (100 - it.order, not pinned.has(it.tick)))
  var frames = List<Reading>()
  for at, reading in ranked {
    invariant every done in ranked[..at] { is_accounted_for(done, frames, pinned) }
    invariant every frame in frames {
      every later in at..ranked.size { is_as_good(frame, ranked[later], pinned) }
    }

    is_new = frames.all(frame => frame.figure != reading.figure)
    if is_new and reading.order >= least_order and frames.size < max_frames { frames.push(reading) }
  }

  frames
}

spec fn shows_each_figure_once(frames: [Reading]) -> Bool {
  every i, frame in frames {
    every j, other in frames { i == j or frame.figure != other.figure }
  }
}

// The more orderly moment is the better, and a pinned beat wins a tie.
spec fn is_as_good(frame: Reading, other: Reading, pinned: [Tick]) -> Bool {
  frame.order > other.order
    or frame.order == other.order and (pinned.has(frame.tick) or not pinned.has(other.tick))
}

// A moment is only left out for a better one, or because it's disorderly.
spec fn is_accounted_for(reading: Reading, frames: [Reading], pinned: [Tick]) -> Bool {
  reading.order < 75
    or frames.any(frame => frame.figure == reading.figure and is_as_good(frame, reading, pinned))
    or frames.size == 12 and frames.all(frame => is_as_good(frame, reading, pinned))
}

fn met_pins(design: Design, motions: [Motion]) -> List<Pin> {
  proved require motions == plan_motions(design)
  claim every pin: Pin {
    result.has(pin) == (design.pins.all.has(pin) and is_met(design, pin))
  }

  design.pins.all.filter(pin => find_misses(design, motions, pin).is_empty())
}

// Blur can throw off the count of arms, so a met pin's beat takes its formation's own figure.
fn with_pinned_figure(reading: Reading, met: [Pin]) -> Reading {
  pin = met.first_where(it => it.tick() == reading.tick) else return reading
  Reading { ..reading, figure: figure_of(pin.formation) }
}

spec fn is_named_for(reading: Reading, met: [Pin]) -> Bool {
  every pin in met {
    reading.tick != pin.beat * 1000 or reading.figure == figure_of(pin.formation)
  }
}

// A pin changes no moment's order, and no figure but that of its own beat.
spec fn is_read_from(reading: Reading, motions: [Motion], met: [Pin]) -> Bool {
  seen = read_moment(motions, reading.tick)
  reading.order == seen.order
    and (reading == seen or met.any(pin => reading.tick == pin.beat * 1000))
}

fn moments_of(motions: [Motion], met: [Pin]) -> List<Reading> {
  proved require every pin in met {
    every other in met { pin == other or pin.beat != other.beat }
  }

  claim every pin in met { result.any(it => it.tick == pin.beat * 1000) }
  claim every i in 1..result.size { result[i - 1].tick < result[i].tick }
  claim every it in result { is_named_for(it, met) and is_read_from(it, motions, met) }

  prove every pin in met { competes(motions, met.map(it => it.beat), pin.tick()) }
  competing_moments(motions, met.map(pin => pin.beat)).map(it => with_pinned_figure(it, met))
}

// A missed pin's beat wins a tie too.
fn best_of(moments: [Reading], design: Design) -> List<Reading> {
  claim every reading in result { moments.has(reading) }
  claim if moments.any(it => it.order >= 75) { not result.is_empty() }

  most_orderly(moments, design.pins.all.map(pin => pin.tick()))
}

// The moments that are among the best or have a met pin, in the order given.
fn frames_of(moments: [Reading], best: [Reading], met: [Pin]) -> List<Frame> {
  proved require every i in 1..moments.size { moments[i - 1].tick < moments[i].tick }
  proved require every reading in best { moments.has(reading) }
  proved require every pin in met { moments.any(it => it.tick == pin.beat * 1000) }
  proved require every pin in met {
    every other in met { pin == other or pin.beat != other.beat }
  }

  proved require every reading in moments { is_named_for(reading, met) }

  claim every i in 1..result.size { result[i - 1].reading.tick < result[i].reading.tick }
  claim every reading in best { result.any(frame => frame.reading == reading) }
  claim every pin in met { result.any(frame => is_frame_of(frame, pin)) }
  claim every frame in result { moments.has(frame.reading) and is_earned(frame, best, met) }
  claim result.is_empty() == (best.is_empty() and met.is_empty())

  var frames = List<Frame>()
  for at, reading in moments {
    invariant every frame in frames { at > 0 and frame.reading.tick <= moments[at - 1].tick }
    invariant every done in moments[..at] {
      if best.has(done) { frames.any(frame => frame.reading == done) }
    }

    invariant every done in moments[..at] {
      every pin in met {
        if done.tick == pin.beat * 1000 { frames.any(frame => is_frame_of(frame, pin)) }
      }
    }

    pinned = met.first_where(pin => pin.tick() == reading.tick)?.formation
    if pinned is not none or best.has(reading) { frames.push(Frame { reading, pinned }) }
  }

  frames
}

spec fn is_frame_of(frame: Frame, pin: Pin) -> Bool {
  frame.reading.tick == pin.beat * 1000 and frame.pinned == pin.formation
}

// A frame is either marked with the name of a met pin on its beat, or is among the best.
spec fn is_earned(frame: Frame, best: [Reading], met: [Pin]) -> Bool {
  if frame.pinned is none {
    best.has(frame.reading)
  } else {
    met.any(pin => is_frame_of(frame, pin))
  }
}

pub type Sheet { pub readonly frames: List<Frame> }
  claim not @frames.is_empty()

// The most orderly moments, and each met pin whatever its order or figure.
pub fn Sheet.new(design: Design) -> Sheet {
  spec played = plan_motions(design)
  claim every i in 1..result.frames.size {
    result.frames[i - 1].reading.tick < result.frames[i].reading.tick
  }

  spec pinned = met_pins(design, played)
  claim every frame in result.frames { is_read_from(frame.reading, played, pinned) }

  // It has each met pin, by name, and the most orderly of the moments that compete, and no more.
  spec chosen = best_of(moments_of(played, pinned), design)
  claim every pin in pinned { result.frames.any(frame => is_frame_of(frame, pin)) }
  claim every reading in chosen { result.frames.any(frame => frame.reading == reading) }
  claim every frame in result.frames { is_earned(frame, chosen, pinned) }

  motions = plan_motions(design)
  met = met_pins(design, motions)
  moments = moments_of(motions, met)
  best = best_of(moments, design)

  // So there's always something to show.
  proof the_first_pin_is_met(design)
  proof unpinned_hoops_start_in_line(design)
  prove if design.pins.all.is_empty() { not best.is_empty() } else { met.has(design.pins.all[0]) }
  Sheet { frames: frames_of(moments, best, met) }
}
