// Towers and curves that are simple enough to work out by hand.
import ./curve { Curve }
import ./morning { Demand, Rush }
import ./tank { Mark, Tank }
import ./tower { Shaft, Tower }

// A drum of 22.5 m² on a neck of 3.75 m². It falls 4 m in three hours, and then 8 m in one.
pub fn mushroom() -> Tower {
  marks: List<Mark> = [
    Mark { level: 12_000, liters: 120_000 },
    Mark { level: 8000, liters: 30_000 },
    Mark { level: 0, liters: 0 },
  ]

  Tower(Tank(marks), Demand { usual: 500 }, Shaft {})
}

// A barrel of 15 m², whose town draws three times as much from seven to eight.
pub fn rushed_barrel(shaft: Shaft = Shaft {}) -> Tower {
  marks: List<Mark> = [Mark { level: 12_000, liters: 180_000 }, Mark { level: 0, liters: 0 }]
  rush = Rush { from: 3600, until: 7200, extra: 1000 }
  Tower(Tank(marks), Demand { usual: 500, rush }, shaft)
}

// A straight line, which falls 250 mm a step, apart from the levels that are given.
pub fn diagonal(except: [(Int, Int)] = []) -> Curve {
  var levels = List.filled_by(49, step => tank.Level(12_000 - 250 * step))
  for (step, level) in except { levels[step] = level }
  Curve { levels }
}
