// The moments that compete for the contact sheet: every beat, and the peaks of order between them.
import ./motion { Beat, Motion, Tick, beats_per_loop, ticks_per_beat }
import ./order { Reading, order_at, read_loop, read_moment }

const ticks_per_tenth = ticks_per_beat / 10

spec fn is_best_tenth(motions: [Motion], beat: Beat, tick: Tick) -> Bool {
  tick / 1000 == beat and tick % 100 == 0 and tick % 1000 != 0 and every tenth in 1..=9 {
    other = beat * 1000 + tenth * 100
    order_at(motions, other) < order_at(motions, tick)
      or order_at(motions, other) == order_at(motions, tick) and tick <= other
  }
}

// The tenth stands out from the beats on either side, and neither of those has a met pin.
spec fn is_peak(motions: [Motion], met: [Beat], beat: Beat, tick: Tick) -> Bool {
  next: Beat = (beat + 1) % 120
  is_best_tenth(motions, beat, tick)
    and not met.has(beat)
    and not met.has(next)
    and order_at(motions, tick) > order_at(motions, beat * 1000)
    and order_at(motions, tick) > order_at(motions, next * 1000)
}

pub spec fn competes(motions: [Motion], met: [Beat], tick: Tick) -> Bool {
  tick < 120_000 and (tick % 1000 == 0 or is_peak(motions, met, tick / 1000, tick))
}

// `met` has the beats of the met pins.
pub fn competing_moments(motions: [Motion], met: [Beat]) -> List<Reading> {
  claim every it in result { it == read_moment(motions, it.tick) }
  claim every tick: Tick {
    result.any(it => it.tick == tick) == competes(motions, met, tick)
  }

  claim every i in 1..result.size { result[i - 1].tick < result[i].tick }
  claim if every it in motions { it.start == 0 } { result.any(it => it.order >= 100) }

  beats = read_loop(motions)
  var moments = List<Reading>()
  for beat in 0..beats_per_loop {
    invariant every it in moments { it.tick < beat * 1000 and competes(motions, met, it.tick) }
    invariant every tick: Tick {
      if tick < beat * 1000 and competes(motions, met, tick) { moments.any(it => it.tick == tick) }
    }

    moments.push(beats[beat])
    next = (beat + 1) % beats_per_loop
    if met.has(beat) or met.has(next) { continue }
    peak = best_tenth(motions, beat)
    if order_at(motions, peak) > max(beats[beat].order, beats[next].order) {
      moments.push(read_moment(motions, peak))
    }
  }

  moments
}

// The most orderly of the nine tenths that follow a beat, or the earliest of equals.
fn best_tenth(motions: [Motion], beat: Beat) -> Tick {
  claim every tick: Tick { (tick == result) == is_best_tenth(motions, beat, tick) }

  start = beat * ticks_per_beat
  var best = start + ticks_per_tenth, best_order = order_at(motions, best)
  for tenth in 2..=9 {
    tick = start + tenth * ticks_per_tenth
    order = order_at(motions, tick)
    if order > best_order { (best, best_order) = (tick, order) }
  }

  best
}
