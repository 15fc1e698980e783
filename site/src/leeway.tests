import ./examples { Example }
import ./limits { Limits }
import ./pins { Pins }

const star = Pin { id: 9, formation: :three_star, beat: 0 }

test "an exact star at up to three turns is a third of a loop from a line" {
  pins = Pins.from([Pin { id: 0, formation: :line, beat: 10 }])
  leeway = Leeway(Design { pins, limits: Limits { fastest: 3, tolerance: 0 } })
  expect leeway.fitting_beats(star) == [50, 90]
}

test "the first pin goes on beat 0" {
  expect Leeway(Design {}).best_placing(:three_star) == Pin { ..star, id: 0 }
}

test "the music box has room for a spiral, and none for a wave" {
  leeway = Leeway(Example.music_box.design())
  expect leeway.best_placing(:spiral).beat == 84
  expect leeway.fits_somewhere(:spiral)
  expect not leeway.fits_somewhere(:wave)
  expect leeway.best_placing(:three_star) == Pin { ..star, id: 5, beat: 40, is_mirrored: true }
}

test "it foretells the misses that pinning brings" (
  others: List<Pin>,
  wanted: Pin,
  limits: Limits,
) {
  var design = Design { pins: Pins.from(others[..min(others.size, 3)]), hoops: 12, limits }
  leeway = Leeway(design)
  pin = Pin { ..wanted, id: design.pins.unused_id() }
  if not design.pins.put(pin) { return }
  misses = find_misses(design, plan_motions(design), pin)
  expect leeway.misses(pin) == misses.size
  expect leeway.fits(pin) == misses.is_empty()
}

test "any two formations can share an empty timeline" {
  for first in Formation.all {
    pins = Pins.from([Pin { id: 0, formation: first, beat: 0 }])
    leeway = Leeway(Design { ..Example.empty.design(), pins })
    for formation in Formation.all { expect leeway.fits_somewhere(formation) }
  }
}

fn misses_if_pinned(design: Design, pin: Pin) -> Int? {
  changed = try design.with_pin(pin)
  find_misses(changed, plan_motions(changed), pin).size
}

test "a formation that fits nowhere lands where the fewest hoops miss it" {
  design = Design { ..Example.music_box.design(), hoops: 12 }
  formation = each(Formation.wave, :heart)
  placed = Leeway(design).best_placing(formation)
  var counts = List<Int>()
  for beat in 0..120 {
    for is_mirrored in [false, true] {
      counts.push(misses_if_pinned(design, Pin { ..placed, beat, is_mirrored }) else continue)
    }
  }

  expect misses_if_pinned(design, placed) == counts.min()
  expect counts.min() != 0 and counts.min() != counts.max()
}
