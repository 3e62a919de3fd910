part of made

proof fn ring_is_broad(low: Int, high: Int, shaft_low: Int, shaft_high: Int) {
  require 60 <= low <= 240, 60 <= high <= 240
  require 0 <= shaft_low <= low - 18, 0 <= shaft_high <= high - 18
  claim mean_square(low, high, false) - mean_square(shaft_low, shaft_high, false) >= 36 * 105 * 51
}

// Between two knots, a curved wall strays less than a tenth of the way from a straight one. That
// brings it at most 0.1 m nearer to a sloping shaft, so 0.2 m is left.
proof fn stays_clear(
  low: Int,
  high: Int,
  shaft_low: Int,
  shaft_high: Int,
  share: Int,
  straight: Int,
) {
  require 60 <= low <= 240, 60 <= high <= 240
  require 0 <= shaft_low <= low - 18, 0 <= shaft_high <= high - 18
  require 0 <= share <= 64_000, 0 <= straight <= 64_000
  require (share - straight).abs() <= 6400, (shaft_high - shaft_low).abs() <= 37
  claim 10_000 <= between(low, high, share) <= 40_000
  claim 0 <= between(shaft_low, shaft_high, straight) <= between(low, high, share) - 2000
}

proof fn share_is_modest(capacity: Int, whole: Int, below: Int, area: Int) {
  require 240 * 26 <= capacity <= 720 * 3000, 120 * least_area <= whole <= 120 * most_area
  require least_area <= area <= most_area, area <= below <= whole

  spec share = capacity * below / whole - capacity * (below - area) / whole
  claim 1 <= share and 2 * share <= capacity
  claim 0 <= capacity * (below - area) / whole <= capacity
}

// Five minutes take at least a 144th of the water, which is more than a millimeter of any layer.
proof fn falls_in_five_minutes(built: Tower, time: morning.Second) {
  require is_finely_layered(built.tank) and built.demand.total() <= 720 * built.demand.usual
  require time + 300 <= morning.length
  claim built.level_at(time + 300) < built.level_at(time)

  level_drops(built.tank, built.water_at(time + 300).remaining, built.water_at(time).remaining)
}

proof fn level_drops(built: Tank, less: Int, more: Int) {
  require is_finely_layered(built) and 0 <= less and more <= built.capacity()
  require 144 * (more - less) >= built.capacity()
  claim built.level_of(less) < built.level_of(more)

  spec i = built.marks.find_where(mark => mark.liters <= less) else 0
  prove 1 <= i <= 120 and built.marks[i].liters <= less < built.marks[i - 1].liters
}
