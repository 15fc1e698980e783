const exact = Limits { slowest: 0, fastest: 12, direction: :clockwise, tolerance: 0 }
const top = Target { beat: 0, angle: 0 }

// From the top, every whole speed is at a multiple of 90° on beat 30.
const impossible = Target { beat: 30, angle: 170 }

test "a hoop that can't meet a target comes as close as it can, as slowly as it can" {
  motion = choose_motion([top, impossible], exact)
  expect motion == Motion { speed: 2, start: 0 }
  expect distance(motion, impossible) == 10
}

test "the target of lower rank takes the miss" {
  motion = choose_motion([impossible, top], exact)
  expect distance(motion, impossible) == 0 and distance(motion, top) == 10
}

test "a target after an impossible one is still met" {
  motion = choose_motion([top, impossible, Target { beat: 40, angle: 120 }], exact)
  expect motion == Motion { speed: 10, start: 0 }
}

test "one higher target outweighs two lower ones, even after an impossible one" {
  // Speed 1 meets the first of these, and speed 2 would meet both of the others.
  rivals = [
    Target { beat: 40, angle: 120 },
    Target { beat: 20, angle: 120 },
    Target { beat: 10, angle: 60 },
  ]
  motion = choose_motion([top, impossible] + rivals, exact)
  expect rivals.map(target => distance(motion, target) == 0) == [true, false, false]
}

test "a speed outside the range isn't used, though it would meet the target" {
  targets = [top, Target { beat: 1, angle: 39 }]
  expect choose_motion(targets, exact).speed == 12
  expect choose_motion(targets, Limits { ..exact, fastest: 13 }).speed == 13
}

test "a speed is judged from the start that suits the met targets, and doesn't lean to a missed one" {
  limits = Limits { slowest: 25, fastest: 48, direction: :counterclockwise, tolerance: 20 }
  targets = [
    Target { beat: 31, angle: 306 },
    Target { beat: 95, angle: 311 },
    Target { beat: 102, angle: 246 },
  ]
  chosen = choose_motion(targets, limits)
  expect chosen == Motion { speed: -32, start: 56 }
  expect targets.map(it => distance(chosen, it)) == [14, 15, 98]

  // Speed -43 gets the total from 127° down to 118°, but only by straying further from a met
  // target.
  expect targets.map(it => distance(Motion { speed: -43, start: 345 }, it)) == [0, 19, 99]

  // From its centered start it's 127° out too, and the slower speed wins the tie.
  expect targets.map(it => distance(Motion { speed: -43, start: 336 }, it)) == [9, 10, 108]
}

test "of two directions that miss by as much, clockwise wins" {
  expect choose_motion([top, impossible], Limits { ..exact, direction: :either }).speed == 2
}

// This follows the rules in README.md by trying every start at every speed. It shares no arithmetic
// with the search or its claims.
data Trial { motion: Motion, is_missed: List<Bool>, worst_met: Int, first_met: Int, total: Int }

fn try_motion(motion: Motion, targets: [Target], tolerance: Int) -> Trial {
  errors = targets.map(target => {
    apart = (motion.start + motion.speed * target.beat * 3 - target.angle).floor_mod(360)
    Int(min(apart, 360 - apart))
  })

  met = errors.filter(error => error <= tolerance)
  Trial {
    motion,
    is_missed: errors.map(error => error > tolerance),
    worst_met: met.max() else 0,
    first_met: met.first() else 0,
    total: errors.sum(),
  }
}

fn choose_by_brute_force(targets: [Target], limits: Limits) -> Motion? {
  var finalists = List<Trial>()
  for speed in -limits.fastest..=limits.fastest {
    if speed.abs() < limits.slowest { continue }
    if speed > 0 and limits.direction == :counterclockwise { continue }
    if speed < 0 and limits.direction == :clockwise { continue }
    trials =
      List.filled_by(360, start => try_motion(Motion { speed, start }, targets, limits.tolerance))
    finalists.push(try trials.min_by(it => (it.is_missed, it.worst_met, it.first_met)))
  }

  finalists.min_by(it => {
    degrees_out = if it.is_missed.has(true) { it.total } else { 0 }
    (it.is_missed, degrees_out, it.motion.speed.abs(), it.motion.speed < 0)
  })?.motion
}

type Targets = List<Target> where it.size <= 8

test "agrees with brute force, whether or not there's a miss" (targets: Targets, limits: Limits) {
  set_time_limit(120s)
  expect choose_motion(targets, limits) == choose_by_brute_force(targets, limits)
}
