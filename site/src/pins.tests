import ./samples { deal_in_pairs }

const line = Pin { id: 0, formation: :line, beat: 50 }
const star = Pin { id: 1, formation: :three_star, beat: 40 }

test "a pin mirrors its formation, and then turns it" {
  expect Pin { ..star, turn: 30 }.place(0, 12) == 150
  expect Pin { ..star, turn: 30, is_mirrored: true }.place(0, 12) == 270
}

test "a deal carries over just between formations with as many arms" {
  (from, to) = (each(Formation.all), each(Formation.all))
  families: List<List<Formation>> = [[:bar, :serpent, :galaxy], [:three_star, :pinwheel]]
  deal = deal_in_pairs(from.arms, 12)
  pin = Pin { id: 3, formation: from, beat: 37, turn: 60, is_mirrored: true, is_locked: true, deal }
  is_kept = from == to or families.any(family => family.has(from) and family.has(to))
  expect pin.with_formation(to)
    == Pin { ..pin, formation: to, deal: if is_kept { deal } else { none } }
}

test "a star's hoops stay on their arms as those bend into a pinwheel" {
  dealt = Pin { ..star, deal: deal_in_pairs(3, 12) }
  bent = dealt.with_formation(:pinwheel)
  expect List.filled_by(6, hoop => dealt.place(hoop, 12)) == [0, 0, 120, 120, 240, 240]
  expect List.filled_by(6, hoop => bent.place(hoop, 12)) == [3, 6, 129, 132, 255, 258]
}

test "a beat holds one pin" {
  var pins = Pins.from([line, star])
  expect not pins.put(Pin { ..star, beat: 50 })
  expect pins.all == [line, star] and pins.in_time_order() == [star, line]
}

test "a pin goes last when it changes, and only then" {
  var pins = Pins.from([line, star])
  expect pins.put(line)
  expect pins.all == [line, star]
  expect pins.put(Pin { ..line, turn: 90 })
  expect pins.all == [star, Pin { ..line, turn: 90 }]
}

test "a full timeline takes no more pins, but lets its own move" {
  var pins = Pins.from(List.filled_by(9, i => Pin { id: i, formation: :line, beat: i }))
  expect pins.all.size == 8
  expect pins.put(line)
  pins.remove(3)
  expect pins.unused_id() == 3
}
