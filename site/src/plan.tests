import ./limits { Limits }
import ./pins { Pins }
import ./samples { missed_ids }

const line = Pin { id: 0, formation: :line, beat: 0 }
const star = Pin { id: 1, formation: :three_star, beat: 40 }
const cross = Pin { id: 2, formation: :cross, beat: 30 }

fn speeds(design: Design) -> List<Int> { plan_motions(design).map(motion => Int(motion.speed)) }

test "a star takes three speeds, and a cross beside it takes twelve" {
  expect speeds(Design { pins: Pins.from([line, star]) })[..7] == [1, 2, 3, 1, 2, 3, 1]
  expect speeds(Design { pins: Pins.from([line, star, cross]) })[9..14] == [10, 11, 12, 1, 2]
}

test "only the hoops that need too much speed miss, and only at the last pin" {
  limits = Limits { fastest: 10, tolerance: 0 }
  design = Design { pins: Pins.from([line, star, cross]), hoops: 12, limits }
  motions = plan_motions(design)
  expect find_misses(design, motions, line) == [] and find_misses(design, motions, star) == []
  expect find_misses(design, motions, cross)
    == [Miss { hoop: 10, wanted: 270, reached: 180 }, Miss { hoop: 11, wanted: 0, reached: 270 }]
}

// This is why the page ranks a design before it changes it.
test "when the oldest pin is changed or removed, one that it kept out outranks the rest" {
  // The hoops stand still, so they can't meet both an upright line and a turned one.
  turned = Pin { ..line, id: 1, beat: 10, turn: 90 }
  pins = Pins.from([line, turned, Pin { ..line, id: 2, beat: 20 }])
  design = Design { pins, limits: Limits { slowest: 0, fastest: 0 } }
  expect missed_ids(design) == [1]
  expect missed_ids(design.without_pin(0)) == [2]
  expect design.with_pin(Pin { ..line, beat: 5 }).map(missed_ids) == [2, 0]
}
