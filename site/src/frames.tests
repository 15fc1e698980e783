import ./order { Figure }

fn reading(beat: Int, order: Int, arms: Int) -> Reading {
  Reading { tick: beat * 1000, order, figure: Figure { arms, shape: :straight } }
}

fn beats(readings: [Reading], pinned: [Int]) -> List<Int> {
  most_orderly(readings, pinned.map(beat => beat * 1000)).map(frame => frame.tick / 1000).sorted()
}

test "each figure is shown at its best, if that's at least 75%" {
  readings = [reading(0, 80, 1), reading(1, 75, 2), reading(2, 90, 1), reading(3, 74, 3)]
  expect beats(readings, [0]) == [1, 2]
}

test "a tie goes to a pinned beat, and then to the earlier" {
  readings = [reading(0, 90, 1), reading(1, 90, 1), reading(2, 90, 1)]
  expect beats(readings, [1]) == [1] and beats(readings, []) == [0]
}

test "of too many figures, the least orderly are left out" {
  readings = List.filled_by(14, beat => reading(beat, 80 + beat, beat))
  expect beats(readings, []) == [2, 3, 4, 5, 6, 7, 8, 9, 10, 11, 12, 13]
}

test "a pinned beat also wins a tie for the last place on a full sheet" {
  readings = List.filled_by(13, beat => reading(beat, 80, beat))
  expect beats(readings, [12]) == [0, 1, 2, 3, 4, 5, 6, 7, 8, 9, 10, 12]
}
