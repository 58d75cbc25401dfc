const bowl = Arch {
  left: Point { x: 0, y: 140 },
  crown: Point { x: 40, y: 100 },
  right: Point { x: 120, y: 180 },
}

test "the underside runs through both lips and the crown" {
  expect [0, 20, 40, 80, 120].map(x => bowl.ceiling_at(x)) == [140, 110, 100, 120, 180]
}

test "the hollow under a parabola is two thirds of the box around it" {
  even = Arch { ..bowl, crown: Point { x: 60, y: 100 }, right: Point { x: 120, y: 140 } }

  // Each of the 120 columns may round up by less than one.
  expect 3200 <= even.area_above(140) < 3200 + 120
  expect even.area_above(100) == 0
}
