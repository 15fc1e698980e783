test "a design survives its link" (design: Design) {
  expect Design.from_link(design.to_link()) == design
}

fn read(text: Str) -> Design? { Design.from_link(codec.base64(text)) }

test "a link that breaks a rule is refused" {
  two_pins = `{"pins": {"all": [{"id": 0, "formation": "line", "beat": 5}, {"id": 1, "formation": "bar", "beat": 6}]}}`
  expect read(two_pins) is not none
  expect read(two_pins.replace("6", "5")) is none
  expect read(two_pins.replace("6", "120")) is none
  expect read(two_pins.replace(`"id": 1`, `"id": 0`)) is none
  expect read(`{"hoops": 5000}`) is none
  expect read(`{"limits": {"slowest": 9, "fastest": 8}}`) is none
}

test "a link holds no more than eight pins" {
  count = each(8, 9)
  pins = List.filled_by(count, i => "\{\"id\": {i}, \"formation\": \"line\", \"beat\": {i}}")
  expect (read(`{"pins": {"all": [` + pins.join(",") + "]}}") is none) == (count == 9)
}
