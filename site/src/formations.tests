fn places(formation: Formation) -> List<Int> {
  List.filled_by(12, hoop => Int(formation.place(hoop, 12)))
}

test "a star deals its hoops evenly among its arms" {
  expect places(:three_star)[..6] == [120, 240, 0, 120, 240, 0]
  expect places(:five_star)[..6] == [72, 144, 216, 288, 0, 72]
}

test "a wave sways right, left and right again" {
  expect places(:wave) == [19, 27, 19, 0, 341, 333, 341, 0, 19, 27, 19, 0]
}

test "a heart's sides take turns, and meet at the bottom" {
  heart = places(:heart)
  expect heart[0] < heart[2] < 180 and heart[1] > heart[3] > 180 and heart[11] == 180
}

test "no two formations are alike" {
  expect Set.of(Formation.all.map(places)).size == Formation.all.size
}
