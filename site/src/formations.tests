import ./motion { gap }

fn places(formation: Formation) -> List<Int> {
  List.filled_by(12, hoop => Int(formation.place(hoop, 12)))
}

test "a star deals its hoops evenly among its arms" {
  expect places(:three_star)[..6] == [120, 240, 0, 120, 240, 0]
  expect places(:five_star)[..6] == [72, 144, 216, 288, 0, 72]
}

test "a wave sways right, left and right again" {
  expect places(:wave) == [19, 27, 19, 0, 341, 333, 341, 0, 19, 27, 19, 0]
}

test "a heart's sides take turns, and meet at the bottom" {
  heart = places(:heart)
  expect heart[0] < heart[2] < 180 and heart[1] > heart[3] > 180 and heart[11] == 180
}

test "no two formations are alike" {
  expect Set.of(Formation.all.map(places)).size == Formation.all.size
}

test "a hoop's matching places are evenly spaced, and its usual one is among them" {
  expect Formation.all.map(it => Int(it.arms)) == [1, 1, 1, 2, 2, 2, 3, 4, 5, 6, 3, 1]
  expect List.filled_by(3, arm => Int(Formation.pinwheel.place_on(arm, 4, 12))) == [15, 135, 255]
  expect List.filled_by(2, arm => Int(Formation.serpent.place_on(arm, 1, 12))) == [27, 207]
  for formation in Formation.all {
    for hoop in 0..12 {
      expect formation.place_on(formation.usual_arm(hoop), hoop, 12) == formation.place(hoop, 12)
    }
  }
}

test "an arm is the same stroke for every hoop" {
  for formation in Formation.all.filter(it => it.arms > 1) {
    for hoop in 1..30 {
      expect gap(formation.place_on(1, hoop - 1, 30), formation.place_on(1, hoop, 30)) < 10
    }
  }
}
