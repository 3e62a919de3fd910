import ./samples { diagonal, mushroom, rushed_barrel }

expect [0, 49, 50, 64, 65, 79, 80, 100].map(points => stars_for(points)) == [0, 0, 1, 1, 2, 2, 3, 3]

test "a straight line misses a rush" {
  // The gap grows to 1 m at seven, swings to 2 m the other way at eight, and closes by ten. Each of
  // nine quiet spans is out by a third of a meter, and each of the rush's three by a whole one.
  // The points are the average of the two parts, rounded down.
  score = compare(diagonal(), curve.traced_by(rushed_barrel()))
  expect score == Score { points: 39, closeness: 45, steepness: 34, average_gap: 833 }
}

test "a wobble inside a span costs a little closeness and no steepness" {
  score = compare(diagonal(except: [(1, 11_990), (2, 11_740), (3, 11_490)]), diagonal())
  expect score == Score { points: 99, closeness: 99, steepness: 100, average_gap: 15 }
}

test "the deeper a curve sags below the real one, the fewer points it gets" {
  // A sag that's 600 mm deep at eight is 300 mm out on average, and its falls are 1.2 m out in all.
  points = [0, 600, 1200, 2400, 4800].map(depth => {
    sag = List.filled_by(
      49,
      step => (step, 12_000 - 250 * step - depth * min(step, 48 - step) / 24),
    )
    compare(diagonal(except: sag), diagonal()).points
  })

  expect points == [100, 83, 67, 33, 0]
}

test "a curve that's far out scores nothing" {
  expect compare(diagonal(), curve.traced_by(mushroom())).points == 0
}

test "the worst span is the one whose fall is furthest out" {
  sketched = diagonal(except: [(8, 9900), (12, 9200)])
  expect worst_span(sketched, diagonal())
    == Span { from: 8, until: 12, sketched_fall: 700, real_fall: 1000 }
  expect worst_span(diagonal(except: [(8, 9801)]), diagonal()) is none
}

test "an impossible curve earns no stars" {
  expect stars_earned(diagonal(except: [(1, 11_999)]), diagonal()) == 3
  expect stars_earned(diagonal(except: [(1, 12_000)]), diagonal()) == 0
}
