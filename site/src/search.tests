const exact = Limits { slowest: 0, fastest: 12, direction: :either, tolerance: 0 }

// The hoop has to be at the top on beat 0, and at this angle on this beat.
fn from_top(beat: Beat, angle: Angle) -> List<Target> {
  [Target { beat: 0, angle: 0 }, Target { beat, angle }]
}

test "the slowest speed wins, whichever way it goes" {
  // The speeds that work are …, -4, -1, 2, 5, …
  targets = from_top(40, 240)
  expect slowest_solution(targets, exact) == Motion { speed: -1, start: 0 }
  expect slowest_solution(targets, Limits { ..exact, direction: :clockwise })?.speed == 2
  expect slowest_solution(targets, Limits { ..exact, slowest: 3 })?.speed == -4
  expect slowest_solution(targets, Limits { ..exact, slowest: 3, fastest: 3 }) is none
}

test "clockwise wins a tie" {
  expect slowest_solution(from_top(60, 180), exact)?.speed == 1
}

test "the start is found when no target is on beat 0" {
  targets = [Target { beat: 60, angle: 190 }, Target { beat: 30, angle: 100 }]
  expect slowest_solution(targets, exact) == Motion { speed: 1, start: 10 }
}

test "the start shares the slack between the targets, even across the top" {
  targets = from_top(60, 352)
  expect slowest_solution(targets, Limits { ..exact, tolerance: 4 })
    == Motion { speed: 0, start: 356 }
  expect slowest_solution(targets, Limits { ..exact, tolerance: 3 }) is none
}

test "an odd degree of slack goes against the later target" {
  loose = Limits { ..exact, tolerance: 20 }
  expect slowest_solution(from_top(60, 7), loose)?.start == 3
  expect slowest_solution(from_top(60, 353), loose)?.start == 357
}

test "with no targets, a hoop goes as slowly as it may" {
  limits = Limits { slowest: 2, direction: :counterclockwise }
  expect slowest_solution([], limits) == Motion { speed: -2, start: 0 }
}

// This tries every start at every speed, and shares no arithmetic with the search.
fn slowest_by_brute_force(targets: [Target], limits: Limits) -> Int? {
  for pace in limits.slowest..=limits.fastest {
    for speed in [Int(pace), -pace] {
      if speed > 0 and limits.direction == :counterclockwise { continue }
      if speed < 0 and limits.direction == :clockwise { continue }
      for start in 0..360 {
        is_met = targets.all(target => {
          apart = (start + speed * target.beat * 3 - target.angle).floor_mod(360)
          min(apart, 360 - apart) <= limits.tolerance
        })

        if is_met { return speed }
      }
    }
  }

  none
}

test "agrees with brute force" (targets: List<Target>, limits: Limits) {
  few = targets[..min(targets.size, 3)]
  expect slowest_solution(few, limits).map(it => Int(it.speed))
    == slowest_by_brute_force(few, limits)
}
