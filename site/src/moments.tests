// Hoop n has n times this speed, and they're all in line at the start.
fn fan(speed: Int) -> List<Motion> {
  List.filled_by(12, hoop => Motion { speed: (hoop + 1) * speed, start: 0 })
}

fn peaks(motions: [Motion], met: [Beat]) -> List<Int> {
  competing_moments(motions, met).map(it => Int(it.tick)).filter(tick => tick % 1000 != 0)
}

test "a cross between two beats competes, unless a met pin is on either" {
  expect peaks(fan(4), []).has(7_500) and peaks(fan(4), [6, 9]).has(7_500)
  expect not peaks(fan(4), [each(7, 8)]).has(7_500)
}

test "the gap from beat 119 to beat 0 is read too" {
  // Half a beat before the start, these are in line.
  motions = List.filled_by(12, hoop => Motion { speed: hoop * 4, start: hoop * 6 })
  expect peaks(motions, [118, 1]).has(119_500)
  expect not peaks(motions, [each(119, 0)]).has(119_500)
}

test "a tenth that's only as orderly as a beat doesn't compete" {
  expect peaks(fan(0), []) == [] and competing_moments(fan(0), []).size == 120
}

test "the earliest of two equal tenths competes" {
  // These make a cross at beat 7.25.
  motions = List.filled_by(12, hoop => Motion { speed: hoop * 4, start: hoop * 3 })
  expect read_moment(motions, 7_200).order == read_moment(motions, 7_300).order
  expect peaks(motions, []).filter(tick => tick / 1000 == 7) == [7_200]
}
