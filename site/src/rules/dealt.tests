import codec
import sha256
import ./samples { in_whole_pixels }

test "every tower can be built, fits its picture, and has a curve that earns three stars" {
  set_time_limit(120s)
  round = each(Round.all)
  for number in 1..=rounds.last_tower_number {
    real = tower_of(round, number)
    for band in real.tank.bands() {
      radius = real.wall_radius(band, band.top.level)
      expect real.shaft.radius_at(band.top.level) + 0.15 < radius < 4.1
    }

    traced = curve.traced_by(real)
    expect score.stars_earned(traced, traced) == 3
    expect score.stars_earned(in_whole_pixels(traced), traced) == 3
    expect score.stars_earned(Sketch().curve(), traced) == 0
  }
}

test "the rush and the shaft come in the later rounds" (number: TowerNumber) {
  expect Round.all.filter(round => tower_of(round, number).demand.rush is not none)
    == [:rush, :busy, :finale]
  expect Round.all.filter(round => tower_of(round, number).shaft.exists()) == [:hollow, :finale]
}

test "a number always gives the same tower, and another number gives another" {
  round = each(Round.all)
  expect tower_of(round, 7) == tower_of(round, 7) and tower_of(round, 7) != tower_of(round, 8)
}

// All that a student can see of a tower, written so that renaming a field doesn't change it.
fn measurements(real: Tower) -> Text {
  rush = real.demand.rush.map(it => "{it.from} {it.until} {it.extra}") else "steady"
  shaft = "{real.shaft.floor_radius.to_fixed(3)} {real.shaft.brim_radius.to_fixed(3)}"
  marks = real.tank.marks.map(mark => "{mark.level}:{mark.liters}").join(" ")
  "{real.demand.usual} {rush} {shaft} {marks}"
}

// Links to these towers have been handed out. If this fails, they'd open other towers, so mend the
// code and leave the digests. A change to the score can do that too, through `needs_thought`.
test "every link gives the tower that it always has" {
  set_time_limit(120s)
  (round_number, digest) = each(
    (1, "2e58d9771501588b"),
    (2, "23012c1c3a5d04c8"),
    (3, "d9a31cacdd62ee53"),
    (4, "79a94a0c6348e9d7"),
    (5, "8bfaf7a797acfc87"),
    (6, "f6ad922294968c12"),
    (7, "8c244e4f1c95d9ee"),
    (8, "662e5e39d95e562f"),
  )

  round = Round.all.first_where(it => it.number() == round_number) else panic("a round has gone")
  towers = List.filled_by(999, i => measurements(tower_of(round, i + 1)))
  expect codec.hex(sha256.sha256(towers.join("\n"))[..8]) == digest
}
