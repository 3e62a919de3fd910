// The units that water can be written in. Everything else is worked out in liters.
import ./morning { Water }

pub table Unit | symbol: Str | title: Str {
  liters       | "L"         | "Liters"
  gallons      | "gal"       | "Gallons"
}

const nanoliters_per_liter = 1_000_000_000
const nanoliters_per_gallon = 3_785_411_784

// The whole number of this unit that's nearest to `liters`. It does for a rate too.
pub fn Unit.nearest(self, liters: Int) -> Int {
  require liters >= 0
  claim 2 * gap(self, result, liters) <= size_of(self)
  claim if self == :liters { result == liters }

  match self {
    :liters => liters
    :gallons => (liters * nanoliters_per_liter + nanoliters_per_gallon / 2) / nanoliters_per_gallon
  }
}

// A tower's water in whole units.
pub data Tally { start: Int, drawn: Int, remaining: Int }

// Three amounts that were each rounded might not add up, so what's left is found by subtracting.
pub fn Unit.tally(self, water: Water) -> Tally {
  claim result.start == @nearest(water.start) and result.drawn == @nearest(water.drawn)
  claim gap(self, result.remaining, water.remaining) < size_of(self)
  claim if self == :liters {
    result == Tally { start: water.start, drawn: water.drawn, remaining: water.remaining }
  }

  // Rounding never makes or loses water, leaves any in a dry tank, or takes any from a full one.
  claim result.drawn + result.remaining == result.start
  claim result.drawn >= 0 and result.remaining >= 0
  claim if water.remaining == 0 { result.remaining == 0 }
  claim if water.drawn == 0 { result.drawn == 0 }

  (start, drawn) = (@nearest(water.start), @nearest(water.drawn))
  Tally { start, drawn, remaining: start - drawn }
}

// Nor does it make water seem to flow back into the tank.
pub proof fn tally_only_falls(unit: Unit, earlier: Water, later: Water) {
  require earlier.start == later.start and earlier.drawn <= later.drawn
  claim unit.tally(later).remaining <= unit.tally(earlier).remaining
}

// In nanoliters. The claims have their own figures, so that a slip in the code's would show.
spec fn size_of(unit: Unit) -> Int {
  if unit == :gallons { 3_785_411_784 } else { 1_000_000_000 }
}

// The nanoliters between `count` of a unit and `liters`.
spec fn gap(unit: Unit, count: Int, liters: Int) -> Int {
  (count * size_of(unit) - liters * 1_000_000_000).abs()
}
