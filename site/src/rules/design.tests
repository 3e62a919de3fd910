test "the wall stops 0.3 m outside the shaft, and the shaft 0.3 m inside the wall" {
  var plan = barrel().with_shaft(:brim, 20)
  for knot in [6, 5, 3, 0] { plan = plan.with_radius(knot, -5) }
  expect plan.wall == [10, 30, 30, 13, 30, 20, 23]
    and plan.shaft == DesignShaft { floor: 0, brim: 20 }
  expect plan.with_shaft(:brim, 21) == plan and plan.with_shaft(:floor, 7) == plan
  expect plan.with_radius(1, 99).wall[1] == 40 and barrel().with_shaft(:floor, 99).shaft.floor == 27
}

test "a rush stops at twenty minutes, at two hours and at the morning's ends" {
  rush = DesignRush { from: 7, until: 9, factor: 3 }
  expect [0, 5, 12].map(tick => rush.starting(tick).from) == [3, 5, 8]
  expect [0, 10, 99].map(tick => rush.ending(tick).until) == [8, 10, 12]
}
