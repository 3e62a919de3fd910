import ./curve

test "two numbers' work is saved together exactly when they give the same tower" {
  set_time_limit(120s)
  round = each(Round.all)
  puzzles = tower_numbers().map(number => Puzzle.dealt(round, number))
  (towers, keys) =
    (puzzles.map(it => it.tower()), puzzles.map(it => twins_of(it).map(twin => twin.name())))
  for i in 0..puzzles.size { expect towers.find(towers[i]) == keys.find(keys[i]) }
}

test "Breakfast rush has 290 different towers and six answers, and the other rounds have 999" {
  expect Round.all.map(round => Set.of(tower_numbers().map(it => lowest_like(round, it))).size)
    == [999, 999, 999, 999, 290, 999, 999, 999]

  // The rush's hours decide the answer, but for the rounding of a level to a millimeter.
  var answers = Map<(Int, Int), List<Int>>()
  for number in tower_numbers() {
    real = dealt.tower_of(:rush, number)
    rush = real.demand.rush else panic("this round has a rush")
    levels = curve.traced_by(real).levels.map(level => Int(level))
    answer = answers.get_or_insert((rush.from, rush.until), levels)
    for step, level in levels { expect (level - answer[step]).abs() <= 1 }
  }

  expect answers.size == 6
}
