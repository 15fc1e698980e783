// Chooses the moments for the contact sheet.
import ./design { Design }
import ./formations { Formation }
import ./moments { competing_moments }
import ./motion { Motion, Tick }
import ./order { Reading }
import ./plan { find_misses, is_met, plan_motions }

const max_frames = 12

// Below this, the eye sees no figure.
const least_order = 75

// `pinned` is the formation of the met pin that's on the frame's beat, if there is one.
pub data Frame { reading: Reading, pinned: Formation? }

// A loop repeats its figures, so each is shown once, at its best. A pinned beat wins a tie.
fn most_orderly(readings: [Reading], pinned: [Tick]) -> List<Reading> {
  claim result.size <= 12
  claim every frame in result { readings.has(frame) and frame.order >= 75 }
  claim shows_each_figure_once(result)
  claim every reading in readings { is_accounted_for(reading, result, pinned) }

  ranked = readings.sorted_by(it => (100 - it.order, not pinned.has(it.tick)))
  var frames = List<Reading>()
  for at, reading in ranked {
    invariant every done in ranked[..at] { is_accounted_for(done, frames, pinned) }
    invariant every frame in frames {
      every later in at..ranked.size { is_as_good(frame, ranked[later], pinned) }
    }

    is_new = frames.all(frame => frame.figure != reading.figure)
    if is_new and reading.order >= least_order and frames.size < max_frames { frames.push(reading) }
  }

  frames
}

spec fn shows_each_figure_once(frames: [Reading]) -> Bool {
  every i, frame in frames {
    every j, other in frames { i == j or frame.figure != other.figure }
  }
}

// The more orderly moment is the better, and a pinned beat wins a tie.
spec fn is_as_good(frame: Reading, other: Reading, pinned: [Tick]) -> Bool {
  frame.order > other.order
    or frame.order == other.order and (pinned.has(frame.tick) or not pinned.has(other.tick))
}

// A moment is only left out for a better one, or because it's disorderly.
spec fn is_accounted_for(reading: Reading, frames: [Reading], pinned: [Tick]) -> Bool {
  reading.order < 75
    or frames.any(frame => frame.figure == reading.figure and is_as_good(frame, reading, pinned))
    or frames.size == 12 and frames.all(frame => is_as_good(frame, reading, pinned))
}

// The most orderly moments, and each met pin whatever its order or figure.
pub fn choose_frames(design: Design, motions: [Motion]) -> List<Frame> {
  proved require motions == plan_motions(design)
  claim every i in 1..result.size { result[i - 1].reading.tick < result[i].reading.tick }
  claim every pin in design.pins.all {
    is_met(design, pin)
      == result.any(it => it.reading.tick == pin.tick() and it.pinned == pin.formation)
  }

  met = design.pins.all.filter(pin => find_misses(design, motions, pin).is_empty())
  readings = competing_moments(motions, met.map(pin => pin.beat))
  best = most_orderly(readings, design.pins.all.map(pin => pin.tick()))
  readings.filter_map(reading => {
    pinned = met.first_where(pin => pin.tick() == reading.tick)?.formation
    if pinned is not none or best.has(reading) { Frame { reading, pinned } } else { none }
  })
}
