import ./samples { diagonal, rushed_barrel }

test "a round keeps its best possible curve's points, and an impossible one leaves no trace" {
  var progress = Progress {}
  progress.record(:dealt(:rush, 1), diagonal(except: [(1, 12_000)]), diagonal())
  expect progress == Progress {}
  progress.record(:dealt(:rush, 1), diagonal(), curve.traced_by(rushed_barrel()))
  expect progress.best_in(:rush) == 39 and progress.stars_in(:rush) == 0
  progress.record(:dealt(:rush, 1), diagonal(), diagonal())
  progress.record(:dealt(:rush, 1), diagonal(), curve.traced_by(rushed_barrel()))
  expect progress.best_in(:rush) == 100 and progress.stars_in(:rush) == 3
}

test "the rounds keep the names that their stars are saved under" {
  expect Round.all.map(round => round.name).join(" ")
    == "drums funnel waist oddball rush busy hollow finale"
}
