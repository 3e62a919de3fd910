import ./samples { diagonal, mushroom, rushed_barrel }
import ./tower { Shaft }

fn build(sketched: Curve, real: Tower) -> Tower {
  sketched.tower_like(real) else panic("the curve falls throughout")
}

test "a curve runs straight between its steps" {
  expect [0, 150, 7200, 14_400].map(time => diagonal().level_at(time)) == [12_000, 11_875, 6000, 0]
}

test "a straight line describes a barrel, if the demand is steady" {
  expect build(diagonal(), mushroom()).tank.bands().all(band => band.area() == 10.0)
}

test "a straight line needs a bulge to last through a rush" {
  built = build(diagonal(), rushed_barrel())
  expect [10_000, 7000, 3000].map(level => built.surface_at(level).area) == [10.0, 30.0, 10.0]
}

test "a sketched tower's wall goes round the real one's shaft" {
  shaft = Shaft { floor_radius: 2.0, brim_radius: 0.5 }
  surface = build(diagonal(), rushed_barrel(shaft)).surface_at(4000)

  // The wall encloses 10 m² of water and π × 1.5² of shaft.
  expect surface.inner_radius == 1.5 and surface.outer_radius.is_near(2.331, 0.001)
}

test "the real curve describes the real tower" {
  built = build(traced_by(mushroom()), mushroom())
  expect built.surface_at(10_000).area.is_near(22.5, 0.25)
  expect built.surface_at(4000).area.is_near(3.75, 0.01)
}

test "each impossible stretch is found whole, and rises if any of it does" {
  faulty = diagonal(except: [(1, 12_000), (2, 12_000), (21, 7000), (22, 7100), (23, 7100), (47, 0)])
  expect faulty.tower_like(mushroom()) is none
  expect faulty.impossible_stretches() == [
    Stretch { from: 0, until: 2, fault: :flat },
    Stretch { from: 20, until: 23, fault: :rises },
    Stretch { from: 47, until: 48, fault: :flat },
  ]
}

test "a fall of one millimeter is possible, in a very wide tank" {
  expect build(diagonal(except: [(1, 11_999)]), mushroom()).surface_at(12_000).area == 2500.0
}

test "a sketched tower keeps to its curve between the five-minute points too" {
  sketched = traced_by(mushroom())
  built = build(sketched, rushed_barrel())
  for time in 0..=morning.length by 6 { expect built.level_at(time) == sketched.level_at(time) }
}
