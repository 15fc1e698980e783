// Chooses the moments for the contact sheet.
import ./motion { Beat }
import ./order { Reading }

const max_frames = 12

// Below this, the eye sees no figure.
const least_order = 50

// A loop repeats its figures, so each is shown once, at its best. A pinned beat wins a tie.
fn most_orderly(readings: [Reading], pinned: [Beat]) -> List<Reading> {
  claim result.size <= 12
  claim every frame in result { readings.has(frame) and frame.order >= 50 }
  claim shows_each_figure_once(result)
  claim every reading in readings { is_accounted_for(reading, result, pinned) }

  ranked = readings.sorted_by(it => (100 - it.order, not pinned.has(it.beat)))
  var frames = List<Reading>()
  for at, reading in ranked {
    invariant every done in ranked[..at] { is_accounted_for(done, frames, pinned) }
    invariant every frame in frames {
      every later in at..ranked.size { is_as_good(frame, ranked[later], pinned) }
    }

    is_new = frames.all(frame => frame.figure != reading.figure)
    if is_new and reading.order >= least_order and frames.size < max_frames { frames.push(reading) }
  }

  frames
}

spec fn shows_each_figure_once(frames: [Reading]) -> Bool {
  every i, frame in frames {
    every j, other in frames { i == j or frame.figure != other.figure }
  }
}

// The more orderly moment is the better, and a pinned beat wins a tie.
spec fn is_as_good(frame: Reading, other: Reading, pinned: [Beat]) -> Bool {
  frame.order > other.order
    or frame.order == other.order and (pinned.has(frame.beat) or not pinned.has(other.beat))
}

// A moment is only left out for a better one, or because it's disorderly.
spec fn is_accounted_for(reading: Reading, frames: [Reading], pinned: [Beat]) -> Bool {
  reading.order < 50
    or frames.any(frame => frame.figure == reading.figure and is_as_good(frame, reading, pinned))
    or frames.size == 12 and frames.all(frame => is_as_good(frame, reading, pinned))
}

pub fn choose_frames(readings: [Reading], pinned: [Beat]) -> List<Reading> {
  claim result.size <= 12
  claim every frame in result { readings.has(frame) and frame.order >= 50 }
  claim shows_each_figure_once(result)
  claim every reading in readings { is_accounted_for(reading, result, pinned) }
  claim every i in 1..result.size { result[i - 1].beat <= result[i].beat }

  most_orderly(readings, pinned).sorted_by(frame => frame.beat)
}
