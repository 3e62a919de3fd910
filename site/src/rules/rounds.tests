test "every tower can be built, fits its picture, and has a curve that earns three stars" {
  set_time_limit(120s)
  round = each(Round.all)
  for number in 1..=last_tower_number {
    real = round.tower(number)
    for band in real.tank.bands() {
      radius = real.wall_radius(band, band.top.level)
      expect real.shaft.radius_at(band.top.level) + 0.15 < radius < 4.1
    }

    traced = curve.traced_by(real)
    expect score.stars_earned(traced, traced) == 3
    expect score.stars_earned(Sketch().curve(), traced) == 0
  }
}

test "the rush and the shaft come in the later rounds" (number: TowerNumber) {
  expect Round.all.filter(round => round.tower(number).demand.rush is not none)
    == [:rush, :busy, :finale]
  expect Round.all.filter(round => round.tower(number).shaft.exists()) == [:hollow, :finale]
}

test "a number always gives the same tower, and another number gives another" {
  round = each(Round.all)
  expect round.tower(7) == round.tower(7) and round.tower(7) != round.tower(8)
}

expect Round.drums.next() == :funnel and Round.finale.next() is none
