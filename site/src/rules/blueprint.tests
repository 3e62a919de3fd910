fn outline(floor_radius: F64, brim_radius: F64) -> List<WallPoint> {
  [WallPoint { height: 0.0, radius: floor_radius }, WallPoint { height: 12.0, radius: brim_radius }]
}

fn hourly_levels(real: Tower) -> List<Int> {
  [0, 1, 2, 3, 4].map(hour => real.level_at(hour * 3600))
}

test "a plain barrel falls evenly, at a rate that empties it at ten" {
  // It holds π × 3² × 12 = 339.3 m³, which is 1,414 liters a minute.
  barrel = Blueprint { wall: outline(3.0, 3.0) }.build()
  expect barrel.demand == Demand { usual: 1410 } and barrel.tank.capacity() == 338_400
  expect hourly_levels(barrel) == [12_000, 9000, 6000, 3000, 0]
}

test "a cone's level is the cube root of what's left" {
  hour = each(1, 2, 3)
  cone = Blueprint { wall: outline(0.05, 4.0) }.build()
  share_left = F64(4 - hour) / 4.0
  radius = (0.05.powi(3) + share_left * (4.0.powi(3) - 0.05.powi(3))).cbrt()
  expect F64(cone.level_at(hour * 3600)).is_near(12_000.0 * (radius - 0.05) / 3.95, 2.0)
}

test "a barrel falls three times as fast during a rush" {
  barrel = Blueprint { wall: outline(3.0, 3.0), rush_time: (3600, 7200) }.build()
  expect hourly_levels(barrel) == [12_000, 10_000, 4000, 2000, 0]
}

test "a shaft holds no water, and leaves the wall where it was" {
  // The ring is π × (3² − 2²) = 15.71 m², so it holds 188.5 m³, or 785 liters a minute.
  shaft = Shaft { floor_radius: 2.0, brim_radius: 2.0 }
  hollow = Blueprint { wall: outline(3.0, 3.0), shaft }.build()
  surface = hollow.surface_at(5000)
  expect hollow.tank.capacity() == 189_600
  expect surface.area == 15.8 and surface.inner_radius == 2.0
  expect surface.outer_radius.is_near(3.0, 0.01)
}
