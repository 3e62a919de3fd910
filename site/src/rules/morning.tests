const steady = Demand { usual: 500 }
const rushed = Demand { usual: 500, rush: Rush { from: 3600, until: 5400, extra: 1000 } }

expect clock_text(0) == "6:00"
expect clock_text(3959) == "7:05"
expect clock_text(length) == "10:00"

test "a steady town draws the same in every hour" {
  expect [0, 3600, 7200].map(time => steady.drawn_by(time)) == [0, 30_000, 60_000]
  expect steady.total() == 120_000
}

test "a rush adds its extra only while it lasts" {
  expect [3599, 3600, 5399, 5400].map(time => rushed.rate_at(time)) == [500, 1500, 1500, 500]
  expect [3600, 3660, 5400, 7200].map(time => rushed.drawn_by(time))
    == [30_000, 31_500, 75_000, 90_000]
}

test "part of a liter stays in the tower until all of it is drawn" {
  water = steady.water_at(1)
  expect (water.start, water.drawn, water.remaining) == (120_000, 8, 119_992)
}

test "what's drawn is the rate, added up second by second" (demand: Demand, time: Second) {
  var sixtieths = 0
  for second in 0..time { sixtieths += demand.rate_at(second) }
  expect demand.drawn_by(time) == sixtieths / 60
}
