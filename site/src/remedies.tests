import ./examples { Example }
import ./formations { Formation }
import ./motion { Angle }
import ./pins { Pins }
import ./samples { line_and_three_bars, missed_ids, pins_of }

// Beat 41 is one too late for this star, which puts a hoop of speed 3 out by 9°.
const late_star = Pin { id: 1, formation: :three_star, beat: 41 }

fn late_design() -> Design {
  pins = Pins.from([Pin { id: 0, formation: :line, beat: 0 }, late_star])
  Design { pins, limits: Limits { fastest: 3, tolerance: 0 } }
}

expect nearest_fit(Ranked(late_design()), late_star) == 40
expect nearest_fit(Ranked(late_design()), Pin { ..late_star, beat: 61 }) == 80
expect tolerance_needed(late_design()) == 5

test "the music box needs a turn for each of its hoops" {
  design = Design { ..Example.music_box.design(), limits: Limits { fastest: 20 } }
  expect speeds_needed(design) == Limits { slowest: 0, fastest: 30, direction: :either }
  expect tolerance_needed(design) is none
}

fn is_mended_by(design: Design, limits: Limits) -> Bool {
  missed_ids(Design { ..design, limits }).is_empty()
}

test "a move isn't offered if it would turn a met pin amber" {
  design = line_and_three_bars
  bar = design.pins.all[1]
  expect missed_ids(design) == [1, 2]
  expect design.with_pin(Pin { ..bar, beat: 23 }).map(missed_ids) == [3]
  expect nearest_fit(Ranked(design), bar) is none
}

type Slip = Int where -3 <= it <= 3

// A design that's likely to have a miss, and often one that can be mended.
type Mishap = slipped(Example, [Slip; 2], Limits) | scattered([(Formation, Beat); 4])

fn Mishap.design(self) -> Design {
  match self {
    :slipped(example, slips, limits) => Design {
      pins: knock(example.design().pins, slips),
      hoops: 12,
      limits,
    }
    :scattered(picks) => Design { pins: Pins.from(pins_of(picks)), hoops: 12 }
  }
}

fn knock(pins: Pins, slips: [Slip]) -> Pins {
  var knocked = pins
  for at, slip in slips {
    pin = pins.all.get(at) else continue
    _ = knocked.put(Pin { ..pin, beat: (pin.beat + slip).floor_mod(120) })
  }

  knocked
}

test "an offered move mends its pin, and spoils none that was met" (mishap: Mishap) {
  set_time_limit(120s)
  ranked = Ranked(mishap.design())
  design = ranked.design
  missed = missed_ids(design)
  for pin in design.pins.all.filter(it => missed.has(it.id)) {
    beat = nearest_fit(ranked, pin) else continue
    moved = ranked.with_pin(Pin { ..pin, beat }) else panic("the offered beat is taken")
    expect missed_ids(moved).all(id => id != pin.id and missed.has(id))
  }
}

// The hoops go at speed 1 either way, so by beat 30 they're 90° to the left or to the right.
fn line_offered_for(turn: Angle) -> Pin? {
  line = Pin { id: 1, formation: :line, beat: 30, turn }
  pins = Pins.from([Pin { id: 0, formation: :line, beat: 0 }, line])
  least_turning(Ranked(Design { pins, limits: Limits { fastest: 1, direction: :either } }), line)
}

test "the least turning is offered, by steps from the pin's own turn, and right wins a tie" {
  expect line_offered_for(0)?.turn == 90 and line_offered_for(180)?.turn == 270
  expect line_offered_for(330)?.turn == 270 and line_offered_for(5)?.turn == 95
  expect line_offered_for(0)?.is_mirrored == false
  expect line_offered_for(15) is none
}

test "the offered turning is the first that works, in the order of preference" (mishap: Mishap) {
  set_time_limit(120s)
  ranked = Ranked(mishap.design())
  pin = ranked.missed.last() else return
  var mending = List<Pin>()
  for is_mirrored in [pin.is_mirrored, not pin.is_mirrored] {
    for degrees in [0, 30, -30, 60, -60, 90, -90, 120, -120, 150, -150, 180] {
      turned = Pin { ..pin, is_mirrored, turn: wrap(pin.turn + degrees) }
      missed = missed_ids(ranked.with_pin(turned) else panic("its own beat is free"))
      if not missed.has(pin.id) { mending.push(turned) }
      expect missed.all(id => ranked.missed.any(it => it.id == id))
    }
  }

  expect least_turning(ranked, pin) == mending.first()
}

test "an offered tolerance mends every pin, and one degree less wouldn't" (mishap: Mishap) {
  set_time_limit(120s)
  design = mishap.design()
  if missed_ids(design).is_empty() { return }
  if tolerance_needed(design) is some(tolerance) {
    expect is_mended_by(design, Limits { ..design.limits, tolerance })
    expect not is_mended_by(design, Limits { ..design.limits, tolerance: tolerance - 1 })
  } else {
    expect not is_mended_by(design, Limits { ..design.limits, tolerance: 20 })
  }
}

test "offered speeds mend every pin, and raise the top speed no more than they must" (
  mishap: Mishap,
) {
  set_time_limit(120s)
  design = mishap.design()
  if missed_ids(design).is_empty() { return }
  if speeds_needed(design) is some(limits) {
    expect is_mended_by(design, limits)
    expect limits.fastest == design.limits.fastest
      or not is_mended_by(design, Limits { ..limits, fastest: limits.fastest - 1 })
  } else {
    expect not is_mended_by(design, Limits {
      ..design.limits,
      slowest: 0,
      fastest: 60,
      direction: :either,
    })
  }
}
