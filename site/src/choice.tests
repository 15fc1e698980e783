const exact = Limits { slowest: 0, fastest: 12, direction: :clockwise, tolerance: 0 }
const top = Target { beat: 0, angle: 0 }

// From the top, every whole speed is at a multiple of 90° on beat 30.
const impossible = Target { beat: 30, angle: 170 }

test "a hoop that can't meet a target comes as close as it can, as slowly as it can" {
  motion = choose_motion([top, impossible], exact)
  expect motion == Motion { speed: 2, start: 0 }
  expect distance(motion, impossible) == 10
}

test "the target that was pinned later takes the miss" {
  motion = choose_motion([impossible, top], exact)
  expect distance(motion, impossible) == 0 and distance(motion, top) == 10
}

test "a target after an impossible one is still met" {
  motion = choose_motion([top, impossible, Target { beat: 40, angle: 120 }], exact)
  expect motion == Motion { speed: 10, start: 0 }
}

test "one earlier target outranks two later ones, even after an impossible one" {
  // Speed 1 meets the first of these, and speed 2 would meet both of the others.
  rivals = [
    Target { beat: 40, angle: 120 },
    Target { beat: 20, angle: 120 },
    Target { beat: 10, angle: 60 },
  ]
  motion = choose_motion([top, impossible] + rivals, exact)
  expect rivals.map(target => distance(motion, target) == 0) == [true, false, false]
}

test "a speed outside the range isn't used, though it would meet the target" {
  targets = [top, Target { beat: 1, angle: 39 }]
  expect choose_motion(targets, exact).speed == 12
  expect choose_motion(targets, Limits { ..exact, fastest: 13 }).speed == 13
}
