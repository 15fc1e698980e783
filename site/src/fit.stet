// What a fit may change, and what it promises. The search for one is in timings.stet.
import ./design { Design }
import ./limits { Limits }
import ./motion { Beat, beats_per_loop, top_speed }
import ./pins { Pin }
import ./placing { beats_apart }
import ./plan { meets_all_pins }
import ./solvable { is_solvable }

pub const longest_move = 3
pub const loosest_tolerance = 10

// `after` has the pins in the same ranks as `before`.
pub type Fit { pub readonly before: Design, pub readonly after: Design }
  claim is_fair(@before, @after)

// Whatever proposes a fit, only this can make one.
pub fn Fit.of(before: Design, after: Design) -> Fit? {
  claim (result is not none) == is_fair(before, after)
  claim if result is some(fit) { fit.before == before and fit.after == after }

  (pins, fitted) = (before.pins.all, after.pins.all)
  if (after.hoops, after.seconds, after.style) != (before.hoops, before.seconds, before.style) {
    return none
  }

  if fitted.size != pins.size or not may_loosen(before.limits, after.limits) { return none }
  moves = List.filled_by(pins.size, at => move_of(pins[at], fitted[at]))
  for at, pin in pins {
    if not may_become(pin, fitted[at]) { return none }
    for other, other_move in moves {
      if not keeps_clear(pin.beat, moves[at], pins[other].beat, other_move) { return none }
    }
  }

  if is_solvable(after, after.limits) { Fit { before, after } } else { none }
}

spec fn is_fair(before: Design, after: Design) -> Bool {
  (pins, fitted) = (before.pins.all, after.pins.all)
  meets_all_pins(after)
    and (after.hoops, after.seconds, after.style) == (before.hoops, before.seconds, before.style)
    and is_fair_loosening(before.limits, after.limits)
    and fitted.size == pins.size
    and every at, pin in pins {
      is_fair_change(pin, fitted[at]) and every later_at, later in pins {
        if pin.beat < later.beat { stay_in_order(pin, fitted[at], later, fitted[later_at]) }
      }
    }
}

spec fn is_fair_change(pin: Pin, fitted: Pin) -> Bool {
  (fitted.id, fitted.formation, fitted.turn, fitted.is_mirrored, fitted.is_locked)
      == (pin.id, pin.formation, pin.turn, pin.is_mirrored, pin.is_locked)
    and beats_apart(pin.beat, fitted.beat) <= 3
    and if pin.is_locked { fitted.beat == pin.beat }
}

// The later pin is still later, and still comes before the first one's turn in the next loop.
spec fn stay_in_order(pin: Pin, fitted: Pin, later: Pin, later_fitted: Pin) -> Bool {
  beat = pin.beat + move_of(pin, fitted)
  beat < later.beat + move_of(later, later_fitted) < beat + 120
}

spec fn is_fair_loosening(limits: Limits, looser: Limits) -> Bool {
  (looser.slowest, looser.direction) == (limits.slowest, limits.direction)
    and (looser.fastest == limits.fastest or looser.fastest == 60)
    and (looser.tolerance == limits.tolerance
      or looser.fastest == 60 and limits.tolerance < looser.tolerance <= 10)
}

fn may_become(pin: Pin, fitted: Pin) -> Bool {
  claim result == is_fair_change(pin, fitted)

  Pin { ..fitted, beat: pin.beat, deal: none } == Pin { ..pin, deal: none }
    and move_of(pin, fitted).abs() <= if pin.is_locked { 0 } else { longest_move }
}

fn may_loosen(limits: Limits, looser: Limits) -> Bool {
  claim result == is_fair_loosening(limits, looser)

  looser == limits
    or looser == Limits { ..limits, fastest: top_speed, tolerance: looser.tolerance }
      and limits.tolerance <= looser.tolerance <= max(limits.tolerance, loosest_tolerance)
}

// How many beats a pin has moved, by the shorter way round the loop. Backward is negative.
fn move_of(pin: Pin, moved: Pin) -> Int {
  claim (pin.beat + result).floor_mod(120) == moved.beat and -60 <= result < 60

  half = beats_per_loop / 2
  (moved.beat - pin.beat + half).floor_mod(beats_per_loop) - half
}

// Going forward round the loop, a pin neither reaches the other nor is reached by it.
pub fn keeps_clear(beat: Beat, move: Int, other_beat: Beat, other_move: Int) -> Bool {
  ahead = (other_beat - beat).floor_mod(beats_per_loop)
  beat == other_beat or 0 < ahead + other_move - move < beats_per_loop
}
