// A tower is a tank that a town drains over one morning.
import ./morning { Demand, Second, Water }
import ./tank { Band, Level, Tank }

const pi = 3.141592653589793

// A dry, hollow shaft up the middle of a tank. Its radii are in meters, and are 0 if there's none.
pub data Shaft { floor_radius: F64 = 0.0, brim_radius: F64 = 0.0 }

pub fn Shaft.exists(self) -> Bool { @floor_radius > 0.0 or @brim_radius > 0.0 }

pub fn Shaft.radius_at(self, level: Level) -> F64 {
  @floor_radius + (@brim_radius - @floor_radius) * F64(level) / F64(tank.height)
}

pub fn circle_area(radius: F64) -> F64 { pi * radius * radius }

// The tank holds exactly what the town will draw.
pub type Tower { pub readonly tank: Tank, pub readonly demand: Demand, pub readonly shaft: Shaft }
  claim @tank.capacity() == @demand.total()

pub fn Tower.new(take tank: Tank, demand: Demand, shaft: Shaft) -> Tower {
  require tank.capacity() == demand.total()

  Tower { tank, demand, shaft }
}

pub fn Tower.water_at(self, time: Second) -> Water {
  claim never panics
  claim result.start == @tank.capacity() and result.drawn + result.remaining == result.start
  claim result.drawn == @demand.drawn_by(time)

  @demand.water_at(time)
}

pub fn Tower.level_at(self, time: Second) -> Level {
  claim never panics
  claim result == @tank.level_of(@tank.capacity() - @demand.drawn_by(time))
  claim if time == 0 { result == tank.height }
  claim if time == morning.length { result == 0 }

  @tank.level_of(@water_at(time).remaining)
}

// The wall has to go round both the band's water and the shaft.
pub fn Tower.wall_radius(self, band: Band, level: Level) -> F64 {
  ((band.area() + circle_area(@shaft.radius_at(level))) / pi).sqrt()
}

pub fn Tower.widest_radius(self) -> F64 {
  radii = @tank.bands().map(band => @wall_radius(band, band.top.level))
  radii.max() else panic("a tank has bands")
}

// The water's surface as it looks from above, in meters and square meters.
pub data Surface { outer_radius: F64, inner_radius: F64, area: F64 }

pub fn Tower.surface_at(self, level: Level) -> Surface {
  band = @tank.band_at(level)
  Surface {
    outer_radius: @wall_radius(band, level),
    inner_radius: @shaft.radius_at(level),
    area: band.area(),
  }
}

pub proof fn level_never_rises(tower: Tower, earlier: Second, later: Second) {
  require earlier <= later
  claim tower.level_at(later) <= tower.level_at(earlier)

  // Less water is left later, and less water never stands higher.
  morning.water_only_leaves(tower.demand, earlier, later)
  tank.level_follows_water(
    tower.tank,
    tower.water_at(later).remaining,
    tower.water_at(earlier).remaining,
  )
}
