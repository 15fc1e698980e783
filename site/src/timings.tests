import ./dealing { slow_deal }
import ./examples { Example }
import ./formations { Formation, HoopCount }
import ./limits { Tolerance }
import ./motion { Beat }
import ./samples { missed_ids, pins_of }

fn design_of(picks: [(Formation, Beat)], locked: [Int] = []) -> Design {
  pins = pins_of(picks).map(pin => Pin { ..pin, is_locked: locked.has(pin.id) })
  Design { ..Example.empty.design(), pins: Pins.from(pins) }
}

fn outline(design: Design) -> Text {
  after = find_fit(design)?.after else return "nothing"
  pins = after.pins.all.map(pin => "{pin.beat}" + if pin.deal is none { "" } else { " dealt" })
  "{pins.join(", ")} at {after.limits.fastest} turns and {after.limits.tolerance}°"
}

test "a fit deals, moves or loosens no more than it must, and moves no locked pin" {
  crowded: List<(Formation, Beat)> = [(:wave, 0), (:three_star, 40), (:spiral, 80)]
  opposed: List<(Formation, Beat)> = [(:line, 0), (:cross, 60)]
  expect outline(design_of([(:wave, 0), (:cross, 37), (:five_star, 79)]))
    == "0, 37 dealt, 79 dealt at 36 turns and 5°"
  expect outline(design_of([(:line, 0), (:three_star, 40), (:cross, 80)]))
    == "0, 40 dealt, 79 dealt at 36 turns and 5°"
  expect outline(design_of(crowded)) == "0, 39 dealt, 83 at 60 turns and 7°"
  expect outline(design_of(crowded, locked: [1])) == "1, 40 dealt, 77 at 60 turns and 7°"
  expect outline(design_of(crowded, locked: [0, 1])) == "nothing"
  expect outline(design_of(opposed)) == "0, 59 at 36 turns and 5°"
  expect outline(design_of(opposed, locked: [1])) == "119, 60 at 36 turns and 5°"
  expect outline(design_of(opposed, locked: [0, 1])) == "nothing"
}

test "of the limits, only the top speed and then the tolerance give way" {
  limits = Limits { slowest: 2, fastest: 9, direction: :counterclockwise, tolerance: 8 }
  faster = Limits { ..limits, fastest: 60 }
  expect limits_to_try(limits)
    == [limits, faster, Limits { ..faster, tolerance: 9 }, Limits { ..faster, tolerance: 10 }]
  expect limits_to_try(Limits { ..faster, tolerance: 15 }) == [Limits { ..faster, tolerance: 15 }]
}

// Every timing that a fit may take, the preferred first. The pins are in timeline order.
fn all_timings(pins: [Pin]) -> List<List<Int>> {
  var timings: List<List<Int>> = [[]]
  for pin in pins {
    moves: List<Int> = if pin.is_locked { [0] } else { [0, -1, 1, -2, 2, -3, 3] }
    timings = timings.flat_map(earlier => moves.map(move => earlier + [move]))
  }

  timings.retain(timing => {
    beats = List.filled_by(pins.size, i => pins[i].beat + timing[i])
    lap = beats + [beats[0] + 120]
    lap == lap.sorted() and Set.of(lap).size == lap.size
  })

  timings.sorted_by(timing => timing.sum(move => move.abs()))
}

// The README's search for a fit, one whole timing after another.
fn slow_fit(design: Design) -> Design? {
  pins = design.pins.in_time_order()
  var limits = design.limits
  loop {
    for timing in all_timings(pins) {
      var fitted = List.filled_by(pins.size, i => Pin {
        ..pins[i],
        beat: (pins[i].beat + timing[i] + 120) % 120,
      })

      if not missed_ids(Design { ..design, limits, pins: Pins.from(fitted) }).is_empty() {
        fitted = slow_deal(fitted, design.hoops, limits) else continue
      }

      ranked = design.pins.all.filter_map(pin => fitted.first_where(it => it.id == pin.id))
      return Design { ..design, limits, pins: Pins.from(ranked) }
    }

    if limits.fastest < 60 {
      limits.fastest = 60
    } else if limits.tolerance < 10 {
      limits.tolerance += 1
    } else {
      return none
    }
  }
}

// Pins that are this near to beat 0 get in each other's way, and cross the loop's end.
type Nearby = Int where -4 <= it <= 4
type Spot = anywhere(Beat) | near_the_end(Nearby)

fn Spot.beat(self) -> Beat {
  match self {
    :anywhere(beat) => beat
    :near_the_end(beats) => beats.floor_mod(120)
  }
}

test "the fit is the first that works, of all the timings in order" (
  picks: [(Formation, Spot); 3],
  locks: [Bool; 3],
  limits: Limits,
  nudge: Nearby,
) {
  set_time_limit(240s)
  var pins = pins_of(picks.map(((formation, spot)) => (formation, spot.beat())))
  for at, is_locked in locks { pins[at].is_locked = is_locked }
  design = Design { pins: Pins.from(pins), hoops: 12, limits }
  fitted = find_fit(design)?.after
  expect fitted == slow_fit(design)

  // The next fit starts from pins that may be dealt already.
  accepted = fitted else return
  first = accepted.pins.all[0]
  nudged = accepted.with_pin(Pin { ..first, beat: (first.beat + nudge).floor_mod(120) }) else return
  expect find_fit(nudged)?.after == slow_fit(nudged)
}
