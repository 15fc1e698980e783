import ./examples { Example }
import ./pins { Pins }

// Beat 41 is one too late for this star, which puts a hoop of speed 3 out by 9°.
const late_star = Pin { id: 1, formation: :three_star, beat: 41 }

fn late_design() -> Design {
  pins = Pins.from([Pin { id: 0, formation: :line, beat: 0 }, late_star])
  Design { pins, limits: Limits { fastest: 3, tolerance: 0 } }
}

expect nearest_fit(late_design(), late_star) == 40
expect nearest_fit(late_design(), Pin { ..late_star, beat: 61 }) == 80
expect tolerance_needed(late_design()) == 5

test "the music box needs a turn for each of its hoops" {
  design = Design { ..Example.music_box.design(), limits: Limits { fastest: 20 } }
  expect speeds_needed(design) == Limits { slowest: 0, fastest: 30, direction: :either }
  expect tolerance_needed(design) is none
}
