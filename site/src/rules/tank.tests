// A drum of 30 m² and 4 m, on one of 5 m² and 8 m. Each millimeter of it holds whole liters.
fn two_drums() -> Tank {
  Tank([
    Mark { level: 12_000, liters: 160_000 },
    Mark { level: 8000, liters: 40_000 },
    Mark { level: 0, liters: 0 },
  ])
}

test "the same liters lower the level slowly in a bulge and quickly in a neck" {
  levels = [160_000, 130_000, 40_000, 10_000, 0].map(liters => two_drums().level_of(liters))
  expect levels == [12_000, 11_000, 8000, 2000, 0]
}

test "a band's area comes from its liters and its thickness" {
  expect two_drums().bands().map(band => band.area()) == [30.0, 5.0]
  expect [12_000, 8000, 7999, 0].map(level => two_drums().band_at(level).area())
    == [30.0, 30.0, 5.0, 5.0]
}

test "the level is that of pouring the water in a millimeter at a time" (amount: u32) {
  liters = Int(amount) % 160_001
  var level = 0, poured = 0
  while level < 12_000 {
    poured += if level < 8000 { 5 } else { 30 }
    if poured > liters { break }
    level += 1
  }

  expect two_drums().level_of(liters) == level
}

test "tanks are compared between two levels, and those that are alike there hold the same" {
  // This is the same up to 7.003 m, and holds a liter more from there to 8 m.
  other = Tank([
    Mark { level: 12_000, liters: 160_000 },
    Mark { level: 8000, liters: 40_001 },
    Mark { level: 7003, liters: 35_015 },
    Mark { level: 0, liters: 0 },
  ])

  (low, high, is_less, is_more) = each(
    (1, 7003, false, false),
    (1, 7004, true, false),
    (7999, 9000, false, true),
    (0, 12_000, false, false),
  )

  expect two_drums().holds_less(other, low, high) == is_less
  expect other.holds_less(two_drums(), low, high) == is_more
}
