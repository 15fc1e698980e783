expect gap(350, 10) == 20 and gap(10, 350) == 20 and gap(0, 180) == 180
expect offset(350, 10) == 20 and offset(10, 350) == -20

test "a speed is that many turns in a loop" {
  expect Motion { speed: 1, start: 10 }.angle_at(30) == 100
  expect Motion { speed: 5, start: 10 }.angle_at(30) == 100
  expect Motion { speed: -1, start: 10 }.angle_at(30) == 280
  expect Motion { speed: 0, start: 10 }.angle_at(30) == 10
}

test "a hoop moves between the beats too" {
  expect Motion { speed: 1, start: 0 }.phase_at(500) == 1500
  expect Motion { speed: -2, start: 0 }.phase_at(500) == 357_000
}
