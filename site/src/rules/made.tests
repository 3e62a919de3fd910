import random
import ./blueprint { Blueprint, WallPoint }
import ./samples { designed, random_design }
import ./score

fn figures(plan: Design) -> (Int, Int) {
  real = tower_of(plan)
  (real.tank.capacity(), real.demand.usual)
}

fn has_hourly_levels(plan: Design, levels: [Int]) -> Bool {
  real = tower_of(plan)
  every i in 0..3 { (real.level_at((i + 1) * 3600) - levels[i]).abs() <= 10 }
}

test "some plain and some extreme designs have their known liters, rates and levels" {
  expect figures(design.barrel()) == (339_360, 1414)
  expect curve.traced_by(tower_of(design.barrel())) == samples.diagonal()
  expect figures(designed([30; 7], shaft: (0, 20))) == (288_960, 1204)
  expect figures(designed([30; 7], shaft: (0, 27))) == (247_680, 1032)
  expect figures(designed([30, 30, 30, 10, 30, 30, 30])).1 == 1169
  expect figures(designed([40, 10, 40, 10, 40, 10, 40], is_curved: true)).1 == 1153
  expect figures(designed([20; 7], rush: DesignRush { from: 3, until: 4, factor: 5 }))
    == (150_720, 471)
  expect figures(designed([40; 7], rush: DesignRush { from: 11, until: 12, factor: 5 }))
    == (603_200, 1885)

  funnel = designed([10, 15, 20, 25, 30, 35, 40])
  expect figures(funnel) == (264_000, 1100) and has_hourly_levels(funnel, [10_560, 8770, 6230])
  least = designed([10; 7], shaft: (7, 7), rush: DesignRush { from: 0, until: 6, factor: 5 })
  expect figures(least) == (19_440, 27) and has_hourly_levels(least, [7000, 2000, 1000])
}

// The liters below a level, added up a millimeter at a time.
fn liters_below(plan: Design, level: Int) -> F64 {
  var liters = 0.0
  for millimeter in 0..level {
    height = (F64(millimeter) + 0.5) / 1000.0
    knot = millimeter / 2000
    share = height / 2.0 - F64(knot)
    eased = if plan.is_curved { 3.0 * share.powi(2) - 2.0 * share.powi(3) } else { share }
    wall = F64(plan.wall[knot]) + F64(plan.wall[knot + 1] - plan.wall[knot]) * eased
    shaft = F64(plan.shaft.floor) + F64(plan.shaft.brim - plan.shaft.floor) * height / 12.0
    liters += tower.circle_area(wall / 10.0) - tower.circle_area(shaft / 10.0)
  }

  liters
}

test "the usual rate is the nearest to emptying the shape, and the marks follow that shape" {
  var rng = random.new(each(1..=4))
  for _ in 0..250 {
    plan = random_design(edit rng)
    real = tower_of(plan)
    minutes = 240 + (plan.rush.map(it => (it.until - it.from) * 20 * (it.factor - 1)) else 0)
    whole = liters_below(plan, 12_000)
    expect F64(real.demand.usual).is_near(whole / F64(minutes), 0.5001)
    expect real.tank.capacity() == real.demand.usual * minutes

    mark = real.tank.marks[rng.below(121)]
    share = F64(mark.liters) / F64(real.tank.capacity())
    expect share.is_near(liters_below(plan, mark.level) / whole, 0.0005)

    traced = curve.traced_by(real)
    expect score.stars_earned(traced, traced) == 3
    expect score.stars_earned(samples.in_whole_pixels(traced), traced) == 3
  }
}

test "a curved wall is curved as Oddball's is" {
  wall = [40, 10, 35, 12, 20, 40, 15]
  points = List.filled_by(7, i => WallPoint { height: F64(2 * i), radius: meters(wall[i]) })
  dealt = curve.traced_by(Blueprint { wall: points, is_curved: true }.build())
  made = curve.traced_by(tower_of(designed(wall, is_curved: true)))
  expect every step in 0..=48 { (dealt.levels[step] - made.levels[step]).abs() <= 5 }
}
