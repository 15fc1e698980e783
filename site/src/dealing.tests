import ./formations { Formation }
import ./motion { Beat }
import ./samples { pins_of }
import ./search { Target, slowest_solution }

// Every combination of the pins' arms for this hoop, in the order of the tie rule.
fn combinations(pins: [Pin], hoop: Size) -> List<List<Arm>> {
  var found: List<List<Arm>> = [[]]
  for pin in pins {
    count = pin.formation.arms
    arms: List<Arm> = List.filled_by(count, steps => (hoop + 1 + steps) % count)
    found = found.flat_map(earlier => arms.map(arm => earlier + [arm]))
  }

  found
}

fn is_thin(count: Int, arms: [Arm]) -> Bool {
  List
    .filled_by(arms.size - 2 * count + 1, from => from)
    .any(from => Set.of(arms[from..from + 2 * count]).size < count)
}

// The README's deal, by trying each combination. The pins are in timeline order.
pub fn slow_deal(pins: [Pin], hoops: HoopCount, limits: Limits) -> List<Pin>? {
  // Each pin's arms so far, with the latest first. That's from the innermost hoop outward.
  var dealt = pins.map(_ => List<Arm>())
  for hoop in reverse 0..hoops {
    var best: List<Arm>? = none, longest = -1
    for arms in combinations(pins, hoop) {
      wait = List.filled_by(pins.size, i => dealt[i].find(arms[i]) else dealt[i].size).sum()
      if wait <= longest { continue }
      targets = List.filled_by(pins.size, i => Target {
        beat: pins[i].beat,
        angle: pins[i].place_on(arms[i], hoop, hoops),
      })

      if slowest_solution(targets, limits) is none { continue }
      best = arms
      longest = wait
    }

    for i, arm in try best { dealt[i].insert(0, arm) }
  }

  var result = List<Pin>()
  for i, pin in pins {
    count = pin.formation.arms
    if is_thin(count, dealt[i]) { return none }
    is_usual = dealt[i] == List.filled_by(hoops, hoop => (hoop + 1) % count)
    result.push(Pin { ..pin, deal: if is_usual { none } else { Deal.of(count, dealt[i]) } })
  }

  result
}

// The pins are added last to first, since the order of adding mustn't matter.
fn quick_deal(pins: [Pin], hoops: HoopCount, limits: Limits) -> List<Pin>? {
  var dealer = Dealer(hoops, limits)
  for pins_after, pin in pins.reversed() { dealer = try dealer.with_pin(pin, pins_after) }
  (try dealer.deal()).reversed()
}

fn line_and(formation: Formation, beat: Beat) -> List<Pin> {
  pins_of([(:line, 0), (formation, beat)])
}

test "hoops that can reach any arm take their usual ones" {
  pins = line_and(each(Formation.all.filter(it => it.arms > 1)), 1)
  expect quick_deal(pins, 30, Limits { fastest: 60, direction: :either }) == pins
}

test "half a loop from a line, the hoops reach only two of a cross's arms" {
  expect quick_deal(line_and(:cross, 60), 30, Limits { fastest: 60, direction: :either }) is none
}

// At two turns in a loop, every hoop has changed arms a quarter of a loop later.
test "a tie leaves the earlier pin its usual arms" {
  bar = Pin { id: 0, formation: :bar, beat: 0 }
  dealt = quick_deal([bar, Pin { ..bar, id: 1, beat: 30 }], 12, Limits { slowest: 2, fastest: 2 })
  expect dealt.map(pins => pins.map(pin => pin.deal))
    == [none, Deal.of(2, List.filled_by(12, hoop => hoop % 2))]
}

test "the deal is the one that trying every combination gives" (
  picks: [(Formation, Beat); 3],
  turns: [Angle; 3],
  mirrors: [Bool; 3],
  hoops: HoopCount,
  limits: Limits,
) {
  set_time_limit(120s)
  pins = pins_of(picks).map(pin => Pin { ..pin, turn: turns[pin.id], is_mirrored: mirrors[pin.id] })

  // Most limits are too tight for any deal, so this tries wide speeds too.
  for tried in [limits, Limits { fastest: 60, direction: :either, tolerance: limits.tolerance }] {
    expect quick_deal(pins, hoops, tried) == slow_deal(pins, hoops, tried)
  }
}
