import ./pins { Pins }

const line = Pin { id: 0, formation: :line, beat: 0 }
const other = Pin { ..line, id: 1, beat: 2 }

// Hoops that stand still meet two lines on any beats.
fn design_of(pins: [Pin], limits: Limits = Limits { slowest: 0 }) -> Design {
  Design { pins: Pins.from(pins), limits }
}

fn may_move(to: Beat, other_to: Beat) -> Bool {
  after = design_of([Pin { ..line, beat: to }, Pin { ..other, beat: other_to }])
  Fit.of(design_of([line, other]), after) is not none
}

test "a pin may move three beats, even across the loop's end, but can't pass another" {
  expect may_move(117, 5) and may_move(118, 119) and may_move(3, 4)
  expect not may_move(116, 2) and not may_move(0, 6)
  expect not may_move(3, 2) and not may_move(0, 119)
}

test "a fit can't move a locked pin, turn a pin, drop one or change their ranks" {
  locked = Pin { ..line, is_locked: true }
  before = design_of([locked, other])
  expect Fit.of(before, before) is not none
  expect Fit.of(before, design_of([Pin { ..locked, beat: 1 }, other])) is none
  expect Fit.of(before, design_of([locked, Pin { ..other, turn: 1 }])) is none
  expect Fit.of(before, design_of([locked])) is none
  expect Fit.of(before, design_of([other, locked])) is none
}

test "a fit meets every pin, within limits that it may offer" {
  before = design_of([line, other], limits: Limits { slowest: 4 })
  expect Fit.of(before, before) is none
  for tolerance in 4..=11 {
    after = Design { ..before, limits: Limits { slowest: 4, fastest: 60, tolerance } }
    expect (Fit.of(before, after) is not none) == (5 <= tolerance <= 10)
  }
}
