import ./curve

expect Round.drums.next() == :funnel and Round.finale.next() is none

test "Breakfast rush has 290 different towers and six answers, and the other rounds have 999" {
  expect Round.all.map(round => Set.of(tower_numbers().map(it => round.lowest_like(it))).size)
    == [999, 999, 999, 999, 290, 999, 999, 999]

  // The rush's hours decide the answer, but for the rounding of a level to a millimeter.
  var answers = Map<(Int, Int), List<Int>>()
  for number in tower_numbers() {
    real = dealt.tower_of(:rush, number)
    rush = real.demand.rush else panic("this round has a rush")
    levels = curve.traced_by(real).levels.map(level => Int(level))
    answer = answers.get_or_insert((rush.from, rush.until), levels)
    for step, level in levels { expect (level - answer[step]).abs() <= 1 }
  }

  expect answers.size == 6
}

test "the barrel isn't a new tower once it's been raced or is being left, by any of its numbers" {
  barrel = [1, 59, 136, 413, 609, 814]
  number = TowerNumber(each(barrel))
  for choices in [Round.rush.new_towers([number], none), Round.rush.new_towers([], number)] {
    expect choices.size == 993 and not choices.any(it => barrel.has(it))
  }
}
