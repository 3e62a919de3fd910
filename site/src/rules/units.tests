import ./morning { Demand, Rush, Second }

test "amounts and rates go to the nearest gallon" {
  expect [0, 1, 2, 780, 2340, 9425].map(it => Unit.gallons.nearest(it)) == [0, 0, 1, 206, 618, 2490]
  expect [280_800, 150_720, 280_560, 339_360, 603_200].map(it => Unit.gallons.nearest(it))
    == [74_180, 39_816, 74_116, 89_649, 159_349]
}

test "what's left gives way, so that the gallons add up" {
  // At 6:20 it's 74,179.51 = 4,121.08 + 70,058.43, whose nearest gallons would be one short.
  barrel = Demand { usual: 780, rush: Rush { from: 3600, until: 7200, extra: 1560 } }
  expect Unit.gallons.tally(barrel.water_at(1200))
    == Tally { start: 74_180, drawn: 4121, remaining: 70_059 }
  expect Unit.liters.tally(barrel.water_at(1200))
    == Tally { start: 280_800, drawn: 15_600, remaining: 265_200 }
}

test "each amount is within a gallon of what plain division gives" (demand: Demand, time: Second) {
  water = demand.water_at(time)
  tally = Unit.gallons.tally(water)
  expect F64(tally.start).is_near(F64(water.start) / 3.785411784, 0.5)
  expect F64(tally.drawn).is_near(F64(water.drawn) / 3.785411784, 0.5)
  expect F64(tally.remaining).is_near(F64(water.remaining) / 3.785411784, 1.0)
}
