// A blueprint describes a tower by its outline. Building it turns that into whole liters.
import ./morning { Demand, Rush, Second }
import ./tank { Mark, Tank }
import ./tower { Shaft, Tower, circle_area }

const layer_thickness = 100
const layer_count = tank.height / layer_thickness

// During a rush, the town draws this many times its usual rate.
const rush_factor = 3

// The wall's radius at some height, both in meters.
pub data WallPoint { height: F64, radius: F64 }

// The wall's points run from the floor up to the brim, and it's straight or curved between them.
pub data Blueprint {
  wall: List<WallPoint>,
  is_curved: Bool = false,
  shaft: Shaft = Shaft {},
  rush_time: (Second, Second)? = none,
}

pub fn Blueprint.build(self) -> Tower {
  areas = List.filled_by(layer_count, layer => @water_area(layer))
  demand = @demand_to_drain(areas.sum() * F64(layer_thickness))
  Tower(layered_tank(areas, demand.total()), demand, @shaft)
}

fn Blueprint.water_area(self, layer: Int) -> F64 {
  middle = layer * layer_thickness + layer_thickness / 2
  circle_area(@radius_at(F64(middle) / 1000.0)) - circle_area(@shaft.radius_at(middle))
}

fn Blueprint.radius_at(self, height: F64) -> F64 {
  index = @wall.find_where(point => point.height > height) else panic("the last point is the brim")
  (below, above) = (@wall[index - 1], @wall[index])
  share = (height - below.height) / (above.height - below.height)
  eased = if @is_curved { share * share * (3.0 - 2.0 * share) } else { share }
  below.radius + (above.radius - below.radius) * eased
}

// The usual rate is a multiple of ten, so that it's easy to do sums with.
fn Blueprint.demand_to_drain(self, liters: F64) -> Demand {
  tens = (liters / F64(@demand_at(10).total())).round().to_int() else panic("a tank is finite")
  @demand_at(tens * 10)
}

fn Blueprint.demand_at(self, usual: Int) -> Demand {
  (from, until) = @rush_time else return Demand { usual }
  Demand { usual, rush: Rush { from, until, extra: usual * (rush_factor - 1) } }
}

// Shares out `capacity` among the layers, by their areas. It rounds the running total and not each
// layer, so no liter is lost.
//
// made.stet has its own, in whole numbers, so that it can be proved for every design. This one
// rounds differently, and has to stay as it is, or links that are in use would open other towers.
fn layered_tank(areas: [F64], capacity: Int) -> Tank {
  whole = areas.sum()
  var marks = [Mark { level: 0, liters: 0 }].list(), below = 0.0
  for layer, area in areas {
    below += area
    liters = (F64(capacity) * below / whole).round().to_int() else panic("a tank is finite")
    marks.push(Mark { level: (layer + 1) * layer_thickness, liters })
  }

  Tank(marks.reversed())
}
