import ./formations { Formation }
import ./samples { deal_in_pairs }

test "a design survives its link" (design: Design) {
  expect Design.from_link(design.to_link()) == design
}

test "a deal and a lock survive a link" (formation: Formation, hoops: HoopCount, is_locked: Bool) {
  deal = deal_in_pairs(formation.arms, hoops)
  design = Design { pins: Pins.from([Pin { id: 0, formation, beat: 0, is_locked, deal }]), hoops }
  expect (deal is none) == (formation.arms == 1)
  expect Design.from_link(design.to_link()) == design
}

fn read(text: Str) -> Design? { Design.from_link(codec.base64(text)) }

test "a link that breaks a rule is refused" {
  two_pins = `{"pins": {"all": [{"id": 0, "formation": "line", "beat": 5}, {"id": 1, "formation": "bar", "beat": 6}]}}`
  expect read(two_pins) is not none
  expect read(two_pins.replace("6", "5")) is none
  expect read(two_pins.replace("6", "120")) is none
  expect read(two_pins.replace(`"id": 1`, `"id": 0`)) is none
  expect read(`{"hoops": 5000}`) is none
  expect read(`{"limits": {"slowest": 9, "fastest": 8}}`) is none
}

test "a link holds no more than eight pins" {
  count = each(8, 9)
  pins = List.filled_by(count, i => "\{\"id\": {i}, \"formation\": \"line\", \"beat\": {i}}")
  expect (read(`{"pins": {"all": [` + pins.join(",") + "]}}") is none) == (count == 9)
}

test "a moment is named by its beat, with a tenth only if it has one" {
  expect Design {}.describe_moment(80_000) == "Beat 80 · 40.0 s"
  expect Design {}.describe_moment(7_500) == "Beat 7.5 · 3.8 s"
  expect Design { seconds: 120 }.describe_moment(119_900) == "Beat 119.9 · 119.9 s"
}

fn read_dealt(formation: Str, arm_count: Int, arms: Str, hoops: Int = 12) -> Design? {
  deal = "\{\"arm_count\": {arm_count}, \"arms\": [{arms}]}"
  pin = "\{\"id\": 0, \"formation\": \"{formation}\", \"beat\": 0, \"deal\": {deal}}"
  read("\{\"hoops\": {hoops}, \"pins\": \{\"all\": [{pin}]}}")
}

test "a link is refused if its deal doesn't match its formation and hoops, or has a thin arm" {
  pairs = "0,0,1,1,0,0,1,1,0,0,1,1"
  expect read_dealt("bar", 2, pairs) is not none
  expect read_dealt("bar", 2, pairs, hoops: 13) is none
    and read_dealt("bar", 2, "{pairs},0") is none
  expect read_dealt("bar", 2, "") is none
  expect read_dealt("cross", 2, pairs) is none and read_dealt("cross", 4, pairs) is none
  expect read_dealt("line", 2, pairs) is none
    and read_dealt("line", 1, pairs.replace("1", "0")) is none
  expect read_dealt("bar", 2, "0,0,1,1,0,0,1,1,0,0,1,2") is none
  expect read_dealt("bar", 2, "0,0,1,1,0,0,1,1,0,0,1,-1") is none
  expect read_dealt("bar", 2, "0,0,1,1,0,0,0,0,1,0,1,1") is none
}
