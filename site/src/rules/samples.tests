// Towers and curves that are simple enough to work out by hand, and designs of every kind.
import random { Rng }
import ./curve { Curve }
import ./dealt
import ./design { Design, DesignRush, DesignShaft, Radius }
import ./morning { Demand, Rush }
import ./pen { Point }
import ./rounds { Round }
import ./sketch { Sketch }
import ./tank { Mark, Tank }
import ./tower { Shaft, Tower }

// A drum of 22.5 m² on a neck of 3.75 m². It falls 4 m in three hours, and then 8 m in one.
pub fn mushroom() -> Tower {
  marks: List<Mark> = [
    Mark { level: 12_000, liters: 120_000 },
    Mark { level: 8000, liters: 30_000 },
    Mark { level: 0, liters: 0 },
  ]

  Tower(Tank(marks), Demand { usual: 500 }, Shaft {})
}

// A barrel of 15 m², whose town draws three times as much from seven to eight.
pub fn rushed_barrel(shaft: Shaft = Shaft {}) -> Tower {
  marks: List<Mark> = [Mark { level: 12_000, liters: 180_000 }, Mark { level: 0, liters: 0 }]
  rush = Rush { from: 3600, until: 7200, extra: 1000 }
  Tower(Tank(marks), Demand { usual: 500, rush }, shaft)
}

// A straight line, which falls 250 mm a step, apart from the levels that are given.
pub fn diagonal(except: [(Int, Int)] = []) -> Curve {
  var levels = List.filled_by(49, step => tank.Level(12_000 - 250 * step))
  for (step, level) in except { levels[step] = level }
  Curve { levels }
}

pub fn designed(
  wall: [Int],
  is_curved: Bool = false,
  shaft: (Int, Int) = (0, 0),
  rush: DesignRush? = none,
) -> Design {
  hollow = DesignShaft { floor: shaft.0, brim: shaft.1 }
  Design.of(wall.map(it => Radius(it)), is_curved, hollow, rush) else panic("it breaks a limit")
}

// Any design can come of this, and the limits come often.
pub fn random_design(edit rng: Rng) -> Design {
  (floor, brim) = (often_extreme(edit rng, 0, 37), often_extreme(edit rng, 0, 37))
  wall = List.filled_by(7, knot => {
    often_extreme(edit rng, max(10, (floor * (6 - knot) + brim * knot + 5) / 6 + 3), 40)
  })

  from = often_extreme(edit rng, 0, 11)
  until = often_extreme(edit rng, from + 1, min(from + 6, 12))
  factor = rng.between(2, 5)
  rush = if rng.chance(0.7) { some(DesignRush { from, until, factor }) } else { none }
  designed(wall, is_curved: rng.chance(0.5), shaft: (floor, brim), rush: rush)
}

fn often_extreme(edit rng: Rng, low: Int, high: Int) -> Int {
  [low, high, rng.between(low, high), rng.between(low, high)][rng.below(4)]
}

// Each number that gives the same tower as this one, found by building them all.
pub fn numbers_like(round: Round, number: Int) -> List<Int> {
  real = dealt.tower_of(round, number)
  List.filled_by(999, i => i + 1).filter(other => dealt.tower_of(round, other) == real)
}

// A perfect tracing on a phone's chart, whose pixels are 60 mm tall.
pub fn in_whole_pixels(traced: Curve) -> Curve {
  path = List.filled_by(49, step => {
    Point { time: curve.time_of(step), level: (traced.levels[step] + 30) / 60 * 60 }
  })

  Sketch().with_stroke(path, 60).curve()
}
