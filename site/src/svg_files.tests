fn loop_with_outermost(motion: Motion) -> Text {
  still = List.filled(11, Motion { speed: 0, start: 0 })
  loop_svg(Design { hoops: 12, seconds: 30 }, still + [motion])
}

test "a hoop's animation is one turn, from its start, in its own direction and time" {
  clockwise = loop_with_outermost(Motion { speed: 4, start: 90 })
  expect clockwise.contains("attributeName='cy' dur='7.5s' values='0;38.35;")
  expect clockwise.contains("attributeName='y2' dur='7.5s' values='0;38.35;")
  expect clockwise.contains(";-38.35;0' repeatCount")

  backward = loop_with_outermost(Motion { speed: -4, start: 90 })
  expect backward.contains("attributeName='cy' dur='7.5s' values='0;-38.35;")
}

test "a still hoop stays put" {
  still = loop_with_outermost(Motion { speed: 0, start: 90 })
  expect still.contains("attributeName='cx' dur='30s' values='440;440;")
}
