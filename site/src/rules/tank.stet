// A tank is known by its gauge marks, which say how many liters lie below each of a few levels.
// Between two marks it has the same cross-section all the way up. The towers that are generated and
// those that are built from a sketch are both of this one kind, so they drain by the same rule.

pub const height = 12_000

// Millimeters above the tank's floor.
pub type Level = Int where 0 <= it <= height

// The limit is more than the thirstiest town can draw in a morning.
pub type Liters = Int where 0 <= it <= 1_000_000_000

pub data Mark { level: Level, liters: Liters }

// The marks run from the brim down to the floor, and there's water between any two.
pub type Tank { pub readonly marks: List<Mark> }
  claim are_in_order(@marks)

fn are_in_order(marks: [Mark]) -> Bool {
  marks.size >= 2
    and marks[0].level == height
    and marks[marks.size - 1] == Mark { level: 0, liters: 0 }
    and (every lower in 0..marks.size {
      every upper in 0..lower {
        marks[upper].level > marks[lower].level and marks[upper].liters > marks[lower].liters
      }
    })
}

pub fn Tank.new(take marks: List<Mark>) -> Tank {
  require are_in_order(marks)
  claim result.marks == marks

  Tank { marks }
}

pub fn Tank.capacity(self) -> Int { @marks[0].liters }

// The level at which `liters` of water stand, rounded down to a millimeter.
pub fn Tank.level_of(self, liters: Int) -> Level {
  require 0 <= liters <= @capacity()
  claim every mark in @marks {
    if liters >= mark.liters { result >= mark.level }
  }

  claim every mark in @marks {
    if liters <= mark.liters { result <= mark.level }
  }

  claim every i in 1..@marks.size {
    if @marks[i].liters <= liters <= @marks[i - 1].liters {
      fills_to(result, liters, @marks[i], @marks[i - 1])
        and not fills_to(result + 1, liters, @marks[i], @marks[i - 1])
    }
  }

  band = @band_holding(liters)
  band.bottom.level + (liters - band.bottom.liters) * band.thickness() / band.liters()
}

// Whether `liters` are enough to reach `level`, if each millimeter between two marks holds the
// same.
spec fn fills_to(level: Int, liters: Int, bottom: Mark, top: Mark) -> Bool {
  (level - bottom.level) * (top.liters - bottom.liters)
    <= (liters - bottom.liters) * (top.level - bottom.level)
}

// The part of a tank between two marks that are next to each other.
pub data Band { top: Mark, bottom: Mark }

pub fn Band.thickness(self) -> Int { @top.level - @bottom.level }
pub fn Band.liters(self) -> Int { @top.liters - @bottom.liters }

// In square meters, since a liter that's spread over one of those is a millimeter deep.
pub fn Band.area(self) -> F64 { F64(@liters()) / F64(@thickness()) }

pub fn Tank.bands(self) -> List<Band> { List.filled_by(@marks.size - 1, i => @band(i)) }

// The band that the water's surface is in, when it stands at `level`.
pub fn Tank.band_at(self, level: Level) -> Band {
  claim result.bottom.level <= level <= result.top.level
  claim any i in 1..@marks.size { result == Band { top: @marks[i - 1], bottom: @marks[i] } }

  @highest_band(bottom => bottom.level <= level)
}

fn Tank.band_holding(self, liters: Int) -> Band { @highest_band(bottom => bottom.liters <= liters) }

fn Tank.highest_band(self, accepts: fn(Mark) -> Bool) -> Band {
  @band(@marks[1..].find_where(accepts) else panic("the floor is below all of the water"))
}

fn Tank.band(self, index: Int) -> Band { Band { top: @marks[index], bottom: @marks[index + 1] } }

// Marks are in whole liters, so even a barrel's are each up to a liter out.
pub fn Tank.has_one_area(self) -> Bool {
  @marks.all(mark => (mark.liters * height - @capacity() * mark.level).abs() < height)
}

// This is exact, so of two tanks that are alike between these levels, neither holds less.
pub fn Tank.holds_less(self, other: Tank, low: Level, high: Level) -> Bool {
  (here, there) = (@liters_between(low, high), other.liters_between(low, high))
  here.numerator * there.denominator < there.numerator * here.denominator
}

data Fraction { numerator: i128, denominator: i128 }

fn Tank.liters_between(self, low: Level, high: Level) -> Fraction {
  (lower, upper) = (@liters_below(low), @liters_below(high))
  Fraction {
    numerator: upper.numerator * lower.denominator - lower.numerator * upper.denominator,
    denominator: upper.denominator * lower.denominator,
  }
}

fn Tank.liters_below(self, level: Level) -> Fraction {
  band = @band_at(level)
  Fraction {
    numerator: band.bottom.liters * band.thickness() + (level - band.bottom.level) * band.liters(),
    denominator: band.thickness(),
  }
}

// Less water never stands higher.
pub proof fn level_follows_water(tank: Tank, less: Int, more: Int) {
  require 0 <= less <= more <= tank.capacity()
  claim tank.level_of(less) <= tank.level_of(more)
}
