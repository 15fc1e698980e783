test "a phase is clockwise from the top" {
  expect Layout.rings.circle(1.0, 0.0) == Circle { x: 0.0, y: -440.0, radius: 40.0 }
  expect Layout.rings.circle(0.5, 90.0) == Circle { x: 220.0, y: 0.0, radius: 24.0 }
  expect Layout.petals.circle(1.0, 180.0) == Circle { x: 0.0, y: 310.0, radius: 170.0 }
  expect Layout.rows.circle(1.0, 270.0) == Circle { x: -440.0, y: 435.0, radius: 26.0 }
}

test "the far side of a row is small and white, and no other drawing pales" {
  (near, far) = (Layout.rows.circle(0.5, 0.0), Layout.rows.circle(0.5, 180.0))
  expect (near.radius, near.lightness) == (42.0, 68.0)
    and (far.radius, far.lightness) == (10.0, 100.0)
  expect each(Layout.rings, Layout.petals).circle(0.5, 180.0).lightness == 68.0
}

test "no hoop leaves the picture" {
  for layout in Layout.all {
    for degrees in 0..360 {
      for hoop in [0, 47] {
        circle = layout.circle(outward(hoop, 48), F64(degrees))
        expect max(circle.x.abs(), circle.y.abs()) + circle.radius < 495.0
      }
    }
  }
}
