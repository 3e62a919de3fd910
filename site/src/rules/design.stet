// A design is a tower that someone has made. Its radii are in tenths of a meter.
import ./morning { Second, clock_text }

// The wall is given at seven heights, its knots, which are counted from the floor.
pub const top_knot = 6
pub const knot_spacing = 2000
pub type Knot = Int where 0 <= it <= top_knot

pub const narrowest = 10
pub const widest = 40
pub type Radius = Int where narrowest <= it <= widest

pub fn meters(tenths: Int) -> F64 { F64(tenths) / 10.0 }

const clearance = 3
pub const widest_shaft = widest - clearance
pub type ShaftRadius = Int where 0 <= it <= widest_shaft

// A design's shaft, by its radii in tenths. Two zeros mean that there's none.
pub data DesignShaft { floor: ShaftRadius = 0, brim: ShaftRadius = 0 }

// The shaft's radius at a knot's height, which is a whole number only in sixtieths of a meter.
pub fn DesignShaft.sixtieths_at(self, knot: Knot) -> Int {
  @floor * (top_knot - knot) + @brim * knot
}

// The wall's least radius that leaves room round the shaft.
fn DesignShaft.needs(self, knot: Knot) -> Int { @sixtieths_at(knot).ceil_div(6) + clearance }

fn DesignShaft.fits_in(self, wall: [Radius]) -> Bool {
  require wall.size == top_knot + 1

  every knot in 0..=top_knot { wall[knot] >= @needs(knot) }
}

// Counts the twenty minutes that have passed.
pub const last_tick = 12
pub type Tick = Int where 0 <= it <= last_tick

pub fn tick_time(tick: Tick) -> Second { tick * 20 * 60 }

pub fn tick_text(tick: Tick) -> Text { clock_text(tick_time(tick)) }

pub const longest_rush = 6
pub type Factor = Int where 2 <= it <= 5

// A design's rush, in which the town draws `factor` times its usual rate.
pub data DesignRush { from: Tick, until: Tick, factor: Factor }
  where from < until <= from + longest_rush

pub type Design {
  pub readonly wall: List<Radius>,
  pub readonly is_curved: Bool = false,
  pub readonly shaft: DesignShaft = DesignShaft {},
  pub readonly rush: DesignRush? = none,
}
  claim are_within_limits(@wall, @shaft)
  claim if @rush is some(it) {
    0 < tick_time(it.until) - tick_time(it.from) <= 2 * 3600 and 2 <= it.factor <= 5
  }

// The numbers are README.md's. The wall is 1.0 to 4.0 m, and at least 0.3 m outside the shaft.
pub spec fn are_within_limits(wall: [Radius], shaft: DesignShaft) -> Bool {
  wall.size == 7
    and (every knot in 0..7 {
      10 <= wall[knot] <= 40
        and 6 * (wall[knot] - 3) >= shaft.floor * (6 - knot) + shaft.brim * knot
    })
}

pub fn barrel() -> Design { Design { wall: List.filled(top_knot + 1, Radius(30)) } }

pub fn Design.of(
  take wall: List<Radius>,
  is_curved: Bool,
  shaft: DesignShaft,
  rush: DesignRush?,
) -> Design? {
  claim (result is not none) == are_within_limits(wall, shaft)
  claim if result is some(it) {
    it.wall == wall and it.is_curved == is_curved and it.shaft == shaft and it.rush == rush
  }

  if wall.size != top_knot + 1 or not shaft.fits_in(wall) { return none }
  Design { wall, is_curved, shaft, rush }
}

pub fn Design.is_upright(self) -> Bool { @wall.all(radius => radius == @wall[0]) }

pub fn Design.curved(self, is_curved: Bool) -> Design { Design { ..self, is_curved } }

// Each of the changes below goes as near to what's wanted as the limits allow, and moves nothing
// else.
spec fn is_as_near(got: Int, other: Int, wanted: Int) -> Bool {
  (got - wanted).abs() <= (other - wanted).abs()
}

pub fn Design.with_radius(self, knot: Knot, wanted: Int) -> Design {
  claim never panics
  claim result.wall == @wall.with_item_at(knot, result.wall[knot])
  claim result.is_curved == @is_curved and result.shaft == @shaft and result.rush == @rush
  claim every radius: Radius {
    if are_within_limits(@wall.with_item_at(knot, radius), @shaft) {
      is_as_near(result.wall[knot], radius, wanted)
    }
  }

  var wall = @wall
  wall[knot] = wanted.clamp(max(narrowest, @shaft.needs(knot)), widest)
  Design { ..self, wall }
}

pub type End = floor | brim

pub fn DesignShaft.at(self, end: End) -> ShaftRadius {
  if end == :floor { @floor } else { @brim }
}

fn DesignShaft.with_end(self, end: End, radius: ShaftRadius) -> DesignShaft {
  if end == :floor {
    DesignShaft { ..self, floor: radius }
  } else {
    DesignShaft { ..self, brim: radius }
  }
}

pub fn Design.with_shaft(self, end: End, wanted: Int) -> Design {
  claim never panics
  claim result.shaft == @shaft.with_end(end, result.shaft.at(end))
  claim result.wall == @wall and result.is_curved == @is_curved and result.rush == @rush
  claim every radius: ShaftRadius {
    if are_within_limits(@wall, @shaft.with_end(end, radius)) {
      is_as_near(result.shaft.at(end), radius, wanted)
    }
  }

  var radius = wanted.clamp(0, widest_shaft)
  while not @shaft.with_end(end, radius).fits_in(@wall) { radius -= 1 }
  Design { ..self, shaft: @shaft.with_end(end, radius) }
}

pub fn Design.with_rush(self, rush: DesignRush?) -> Design { Design { ..self, rush } }

pub fn DesignRush.starting(self, wanted: Int) -> DesignRush {
  claim never panics
  claim result.until == @until and result.factor == @factor
  claim every from: Tick {
    if 1 <= @until - from <= 6 { is_as_near(result.from, from, wanted) }
  }

  DesignRush { ..self, from: wanted.clamp(max(0, @until - longest_rush), @until - 1) }
}

pub fn DesignRush.ending(self, wanted: Int) -> DesignRush {
  claim never panics
  claim result.from == @from and result.factor == @factor
  claim every until: Tick {
    if 1 <= until - @from <= 6 { is_as_near(result.until, until, wanted) }
  }

  DesignRush { ..self, until: wanted.clamp(@from + 1, min(last_tick, @from + longest_rush)) }
}
