// What a fit may change, and what it promises. The search for one is in timings.stet.
import ./design { Design }
import ./limits { Limits }
import ./motion { Beat, beats_per_loop, top_speed }
import ./pins { Pin }
import ./placing { beats_apart }
import ./plan { meets_all_pins }
import ./remedies { is_solvable }

pub const longest_move = 3
pub const loosest_tolerance = 10

// `after` has the pins in the same ranks as `before`.
pub type Fit { pub readonly before: Design, pub readonly after: Design }
  claim is_fair(@before, @after)

// Whatever proposes a fit, only this can make one.
pub fn Fit.of(before: Design, after: Design) -> Fit? {
  claim (result is not none) == is_fair(before, after)
  claim if result is some(fit) { fit.before == before and fit.after == after }

  (pins, fitted) = (before.pins.all, after.pins.all)
  if after != Design { ..before, pins: after.pins, limits: after.limits } { return none }
  if fitted.size != pins.size or not may_loosen(before.limits, after.limits) { return none }
  for at, pin in pins {
    if not may_become(pin, fitted[at]) { return none }
    for other_at, other in pins {
      if not keeps_clear(
        pin.beat,
        move_of(pin, fitted[at]),
        other.beat,
        move_of(other, fitted[other_at]),
      ) {
        return none
      }
    }
  }

  if is_solvable(after, after.limits) { Fit { before, after } } else { none }
}

spec fn is_fair(before: Design, after: Design) -> Bool {
  (pins, fitted) = (before.pins.all, after.pins.all)
  meets_all_pins(after)
    and after == Design { ..before, pins: after.pins, limits: after.limits }
    and may_loosen(before.limits, after.limits)
    and fitted.size == pins.size
    and every at, pin in pins {
      may_become(pin, fitted[at]) and every other_at, other in pins {
        keeps_clear(
          pin.beat,
          move_of(pin, fitted[at]),
          other.beat,
          move_of(other, fitted[other_at]),
        )
      }
    }
}

fn may_become(pin: Pin, fitted: Pin) -> Bool {
  fitted == Pin { ..pin, beat: fitted.beat, deal: fitted.deal }
    and move_of(pin, fitted).abs() <= if pin.is_locked { 0 } else { longest_move }
}

fn may_loosen(limits: Limits, looser: Limits) -> Bool {
  looser == limits
    or looser == Limits { ..limits, fastest: top_speed, tolerance: looser.tolerance }
      and limits.tolerance <= looser.tolerance <= max(limits.tolerance, loosest_tolerance)
}

// How many beats a pin has moved, by the shorter way round the loop. Backward is negative.
pub fn move_of(pin: Pin, moved: Pin) -> Int {
  claim (pin.beat + result).floor_mod(120) == moved.beat and -60 <= result < 60

  half = beats_per_loop / 2
  (moved.beat - pin.beat + half).floor_mod(beats_per_loop) - half
}

// Going forward round the loop, a pin neither reaches the other nor is reached by it.
pub fn keeps_clear(beat: Beat, move: Int, other_beat: Beat, other_move: Int) -> Bool {
  ahead = (other_beat - beat).floor_mod(beats_per_loop)
  beat == other_beat or 0 < ahead + other_move - move < beats_per_loop
}

// This is what the designer relies on, without the helpers above.
pub proof fn a_fit_keeps_its_promises(fit: Fit, at: Size) {
  require at < fit.before.pins.all.size

  spec (pin, fitted) = (fit.before.pins.all[at], fit.after.pins.all[at])
  claim meets_all_pins(fit.after) and fit.after.pins.all.size == fit.before.pins.all.size
  claim fitted == Pin { ..pin, beat: fitted.beat, deal: fitted.deal }
  claim beats_apart(pin.beat, fitted.beat) <= 3
  claim if pin.is_locked { fitted.beat == pin.beat }
  claim fit.after.limits.tolerance <= max(10, fit.before.limits.tolerance)
}
