// The moments that compete for the contact sheet: every beat, and the peaks of order between them.
import ./motion { Beat, Motion, Tick, beats_per_loop, ticks_per_beat }
import ./order { Reading, order_at, read_loop, read_moment }

const ticks_per_tenth = ticks_per_beat / 10

// They're in time order. The two gaps beside each of the `met` beats are skipped.
pub fn competing_moments(motions: [Motion], met: [Beat]) -> List<Reading> {
  beats = read_loop(motions)
  var moments = List<Reading>()
  for beat in 0..beats_per_loop {
    moments.push(beats[beat])
    next = (beat + 1) % beats_per_loop
    if met.has(beat) or met.has(next) { continue }
    peak = best_tenth(motions, beat)
    if order_at(motions, peak) > max(beats[beat].order, beats[next].order) {
      moments.push(read_moment(motions, peak))
    }
  }

  moments
}

// The most orderly of the nine tenths that follow a beat, or the earliest of equals.
fn best_tenth(motions: [Motion], beat: Beat) -> Tick {
  start = beat * ticks_per_beat
  var best = start + ticks_per_tenth, best_order = order_at(motions, best)
  for tenth in 2..=9 {
    tick = start + tenth * ticks_per_tenth
    order = order_at(motions, tick)
    if order > best_order { (best, best_order) = (tick, order) }
  }

  best
}
