// Builds the tower that a design describes. It's done in whole numbers, so that it can be proved to
// work for every design.
import ./curve
import ./design { Design, DesignRush, meters, top_knot }
import ./morning { Demand, Rush }
import ./tank { Mark, Tank }
import ./tower { Shaft, Tower }

part proofs/made

const layer_thickness = 100
const layer_count = tank.height / layer_thickness
const layers_between_knots = layer_count / top_knot

// Their ratio is as near to pi as a float can get.
const pi_above = 245_850_922
const pi_below = 78_256_779

// These bound a layer's `ring_area`.
const least_area = 3600
const most_area = 160_000

pub fn tower_of(plan: Design) -> Tower {
  claim never panics

  // There's water in every tenth of a meter, since a tank has some between any two marks.
  claim result.tank.marks.size == 121
  claim every i in 0..=120 { result.tank.marks[i].level == 12_000 - 100 * i }
  claim curve.traced_by(result).falls_throughout()

  demand = demand_at(usual_rate(plan), plan.rush)
  areas = List.filled_by(layer_count, layer => ring_area(plan, layer))
  shaft = Shaft { floor_radius: meters(plan.shaft.floor), brim_radius: meters(plan.shaft.brim) }
  real = Tower(layered_tank(areas, demand.total()), demand, shaft)
  prove every step in 0..curve.step_count {
    real.level_at(curve.time_of(step + 1)) < real.level_at(curve.time_of(step))
  } by {
    falls_in_five_minutes(real, curve.time_of(step))
  }

  real
}

fn demand_at(usual: Int, rush: DesignRush?) -> Demand {
  require 1 <= usual <= 3000
  claim result.usual == usual and 240 * usual <= result.total() <= 720 * usual

  it = rush else return Demand { usual }
  (from, until) = (design.tick_time(it.from), design.tick_time(it.until))
  Demand { usual, rush: Rush { from, until, extra: usual * (it.factor - 1) } }
}

// This goes by the shape's exact volume. The layers' is near enough to round the wrong way at
// times.
fn usual_rate(plan: Design) -> Int {
  claim never panics
  claim 26 <= result <= 3000

  // A radius of a tenth, which is six sixtieths, holds 20 pi liters between two knots.
  rings = List.filled_by(top_knot, knot => mean_ring(plan, knot))
  liters = rings.sum() * 20 * pi_above
  liters_at_unit_rate = demand_at(1, plan.rush).total() * 105 * 36 * pi_below
  (liters + liters_at_unit_rate / 2) / liters_at_unit_rate
}

// The average from a knot to the next of the wall's squared radius less the shaft's, in sixtieths.
fn mean_ring(plan: Design, knot: Int) -> Int {
  require 0 <= knot < top_knot
  claim never panics
  claim 36 * 105 * 51 <= result <= 36 * 105 * 1600

  (low, high) = (6 * plan.wall[knot], 6 * plan.wall[knot + 1])
  (shaft_low, shaft_high) = (plan.shaft.sixtieths_at(knot), plan.shaft.sixtieths_at(knot + 1))
  proof ring_is_broad(low, high, shaft_low, shaft_high)
  mean_square(low, high, plan.is_curved) - mean_square(shaft_low, shaft_high, false)
}

// The average of the squared radius, in 105ths, as it goes from one radius to another.
fn mean_square(from: Int, to: Int, is_curved: Bool) -> Int {
  105 * from * to + (if is_curved { 39 } else { 35 }) * (to - from) * (to - from)
}

// The water's area halfway up a layer, in square centimeters, but for a factor of pi.
fn ring_area(plan: Design, layer: Int) -> Int {
  require 0 <= layer < layer_count
  claim never panics
  claim least_area <= result <= most_area

  (knot, fortieths) = (layer / layers_between_knots, 2 * (layer % layers_between_knots) + 1)

  // The curve is the same as a Blueprint's.
  straight = 1600 * fortieths
  share = if plan.is_curved { fortieths * fortieths * (120 - 2 * fortieths) } else { straight }
  (shaft_low, shaft_high) = (plan.shaft.sixtieths_at(knot), plan.shaft.sixtieths_at(knot + 1))
  (low, high) = (6 * plan.wall[knot], 6 * plan.wall[knot + 1])
  wall = between(low, high, share)
  shaft = between(shaft_low, shaft_high, straight)
  proof stays_clear(low, high, shaft_low, shaft_high, share, straight)
  (wall * wall - shaft * shaft) / 10_000
}

// Takes two radii in sixtieths of a meter and a share in 64,000ths, and gives tenths of a
// millimeter.
fn between(low: Int, high: Int, share: Int) -> Int { (low * (64_000 - share) + high * share) / 384 }

// Shares out `capacity` among the layers, by their areas.
//
// blueprint.stet has its own, in floats. This one keeps to whole numbers so that it can be proved.
// The two round differently, so using either for both would change the towers that links open.
fn layered_tank(areas: [Int], capacity: Int) -> Tank {
  require areas.size == layer_count and 240 * 26 <= capacity <= 720 * 3000
  require every area in areas { least_area <= area <= most_area }
  claim never panics
  claim result.capacity() == capacity and is_finely_layered(result)

  whole = areas.sum()
  prove 120 * least_area <= whole <= 120 * most_area
  var marks = [Mark { level: tank.height, liters: capacity }].list(), below = whole
  for layer in reverse 0..layer_count {
    invariant below == areas[..layer].sum() and 0 <= below <= whole
    invariant marks.size == layer_count + 1 - layer and marks[0].liters == capacity
    invariant marks[marks.size - 1].liters == capacity * below / whole
    invariant every i in 0..marks.size { marks[i].level == 12_000 - 100 * i }
    invariant every lower in 0..marks.size {
      every upper in 0..lower { marks[upper].liters > marks[lower].liters }
    }

    invariant every i in 1..marks.size { 2 * (marks[i - 1].liters - marks[i].liters) <= capacity }

    proof share_is_modest(capacity, whole, below, areas[layer])
    below -= areas[layer]
    marks.push(Mark { level: layer * layer_thickness, liters: capacity * below / whole })
  }

  Tank(marks)
}

// No layer holds over half of the water.
spec fn is_finely_layered(layered: Tank) -> Bool {
  layered.marks.size == 121
    and (every i in 0..=120 { layered.marks[i].level == 12_000 - 100 * i })
    and (every i in 1..=120 {
      2 * (layered.marks[i - 1].liters - layered.marks[i].liters) <= layered.capacity()
    })
}
