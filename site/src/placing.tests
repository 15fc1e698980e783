import ./examples { Example }
import ./limits { Limits }
import ./pins { Pins }
import ./plan { find_misses, plan_motions }

const star = Pin { id: 9, formation: :three_star, beat: 0 }

test "an exact star at up to three turns is a third of a loop from a line" {
  pins = Pins.from([Pin { id: 0, formation: :line, beat: 10 }])
  ranked = Ranked(Design { pins, limits: Limits { fastest: 3, tolerance: 0 } })
  expect fitting_moves(ranked, star) == [50, 90]
}

test "the first pin goes on beat 0" {
  expect best_placing(Ranked(Design {}), :three_star) == Pin { ..star, id: 0 }
}

test "the music box has room for a spiral, and none for a wave" {
  ranked = Ranked(Example.music_box.design())
  expect best_placing(ranked, :spiral).beat == 84
  expect fitting_formations(ranked).has(:spiral)
  expect not fitting_formations(ranked).has(:wave)
  expect best_placing(ranked, :three_star) == Pin { ..star, id: 5, beat: 40, is_mirrored: true }
}

test "any two formations can share an empty timeline" {
  for first in Formation.all {
    pins = Pins.from([Pin { id: 0, formation: first, beat: 0 }])
    expect fitting_formations(Ranked(Design { ..Example.empty.design(), pins })) == Formation.all
  }
}

fn misses_if_pinned(ranked: Ranked, pin: Pin) -> Int? {
  changed = try ranked.with_pin(pin)
  find_misses(changed, plan_motions(changed), pin).size
}

test "a formation that fits nowhere lands where the fewest hoops miss it" {
  var design = Design { ..Example.music_box.design(), hoops: 12 }

  // It goes behind a pin that's missed already, which then changes how many hoops miss it.
  if each(false, true) {
    _ = design.pins.put(Pin { id: 5, formation: :line, beat: 83 })
  }

  ranked = Ranked(design)
  formation = each(Formation.wave, :heart)
  placed = best_placing(ranked, formation)
  var counts = List<Int>()
  for beat in 0..120 {
    for is_mirrored in [false, true] {
      counts.push(misses_if_pinned(ranked, Pin { ..placed, beat, is_mirrored }) else continue)
    }
  }

  expect misses_if_pinned(ranked, placed) == counts.min()
  expect counts.min() != 0 and counts.min() != counts.max()
}
