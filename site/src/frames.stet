// Chooses the moments for the contact sheet.
import ./motion { Beat }
import ./order { Reading }

const max_frames = 12

// Below this, the eye sees no figure.
const least_order = 50

// A loop repeats its figures, so each is shown once, at its best. A pinned beat wins a tie.
fn most_orderly(readings: [Reading], pinned: [Beat]) -> List<Reading> {
  claim result.size <= 12
  claim every frame in result { readings.has(frame) and frame.order >= 50 }
  claim every reading in readings { is_accounted_for(reading, result) }

  ranked = readings.sorted_by(it => (100 - it.order, not pinned.has(it.beat)))
  var frames = List<Reading>()
  for at, reading in ranked {
    invariant every done in ranked[..at] { is_accounted_for(done, frames) }
    invariant every frame in frames {
      every later in at..ranked.size { frame.order >= ranked[later].order }
    }

    is_new = frames.all(frame => frame.figure != reading.figure)
    if is_new and reading.order >= least_order and frames.size < max_frames { frames.push(reading) }
  }

  frames
}

// A moment is only left out for a better one, or because it's disorderly.
spec fn is_accounted_for(reading: Reading, frames: [Reading]) -> Bool {
  reading.order < 50
    or frames.any(frame => frame.figure == reading.figure and frame.order >= reading.order)
    or frames.size == 12 and frames.all(frame => frame.order >= reading.order)
}

pub fn choose_frames(readings: [Reading], pinned: [Beat]) -> List<Reading> {
  claim result.size <= 12
  claim every frame in result { readings.has(frame) and frame.order >= 50 }
  claim every reading in readings { is_accounted_for(reading, result) }
  claim every i in 1..result.size { result[i - 1].beat <= result[i].beat }

  most_orderly(readings, pinned).sorted_by(frame => frame.beat)
}
