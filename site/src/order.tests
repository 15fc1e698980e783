import ./formations { Formation, HoopCount, figure_of }
import ./motion { Angle, wrap }

fn read_degrees(angles: [Angle]) -> Reading { read_angles(0, angles.map(it => i32(it * 1000))) }

fn summary(angles: [Angle]) -> Text {
  reading = read_degrees(angles)
  "{reading.figure.describe()}, {reading.order}"
}

fn summary_of(formation: Formation) -> Text {
  summary(List.filled_by(30, hoop => formation.place(hoop, 30)))
}

test "straight arms are in perfect order" {
  expect summary_of(:line) == "1 straight arm, 100"
  expect summary_of(:three_star) == "3 straight arms, 100"
  expect summary_of(:snowflake) == "6 straight arms, 100"
}

test "a spiral loses order by how much it bends" {
  // Both bend 12° a hoop once they're folded, which is 13.3% of 90°.
  expect summary_of(:spiral) == "1 spiral arm, 86"
  expect summary_of(:galaxy) == "2 spiral arms, 86"
  expect summary_of(:pinwheel) == "3 spiral arms, 90"
}

test "a wave and a heart are curved, and orderly" {
  expect summary_of(:wave).starts_with("1 curved arm, 9")
  expect summary_of(:heart).starts_with("2 curved arms, 8")
}

test "each formation's own figure is the one that's read when it's met exactly" {
  for formation in Formation.all {
    angles = List.filled_by(30, hoop => formation.place(hoop, 30))
    expect read_degrees(angles).figure == figure_of(formation)
  }
}

test "an empty arm isn't counted" {
  expect summary([10, 130, 130, 10, 130, 10, 10]) == "2 straight arms, 100"
}

type Arm = Int where 0 <= it < 6

test "a figure has just the arms that hold a tenth of its hoops" (
  picks: [Arm; 48],
  hoops: HoopCount,
  turn: Angle,
) {
  room = each(1..=6)
  arms = picks[..hoops].map(pick => pick % room)
  held = List.filled_by(room, arm => arms.count(it => it == arm))
  reading = read_degrees(arms.map(arm => wrap(turn + arm * 360 / room)))
  expect reading.figure.arms == held.count(it => F64(it) >= F64(hoops) / 10.0)
  expect reading.order == 100
}

test "one hoop, wherever it strays, adds no arm to a star" (stray: Arm, angle: Angle) {
  arms = each(1..=6)
  var angles = List.filled_by(30, hoop => wrap(hoop * 360 / arms))
  angles[stray * 5] = angle
  expect read_degrees(angles).figure.arms == arms
}

test "three hoops of 30 are an arm, and three of 31 aren't" {
  expect summary(List.filled_by(30, i => if i < 3 { 180 } else { 0 })) == "2 straight arms, 100"
  expect summary(List.filled_by(31, i => if i < 3 { 180 } else { 0 })) == "1 straight arm, 100"
}

test "scattered hoops have little order" {
  expect read_degrees(List.filled_by(30, i => wrap(i * i * i * 37 + i * i * 11))).order < 30
}

test "a ragged line is one arm, and a pair of rays is two" {
  expect summary([3, 357, 3, 357, 3, 357]) == "1 straight arm, 93"
  expect summary([0, 35, 0, 35, 0, 35]) == "2 straight arms, 100"
}

test "turning the whole picture changes neither its order nor its figure" (
  angles: [Angle; 12],
  turn: Angle,
) {
  reading = read_degrees(angles)
  expect 0 <= reading.order <= 100 and 1 <= reading.figure.arms <= 6
  expect read_degrees(angles.map(angle => wrap(angle + turn))) == reading
}

test "a moment between beats is read as it's played, with no rounding" {
  // A tenth of a beat on, each hoop is 0.9° past the last, which is just 1% of 90°.
  motions = List.filled_by(12, hoop => Motion { speed: 3 * hoop, start: 0 })
  expect read_moment(motions, 100).order == 99
  expect read_moment(motions, 300).order == 97
}
