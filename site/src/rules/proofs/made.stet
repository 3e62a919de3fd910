part of made

proof fn ring_is_broad(low: Int, high: Int, shaft_low: Int, shaft_high: Int) {
  require 60 <= low <= 240, 60 <= high <= 240
  require 0 <= shaft_low <= low - 18, 0 <= shaft_high <= high - 18
  claim mean_square(low, high, false) - mean_square(shaft_low, shaft_high, false) >= 36 * 105 * 51
}

// Between two knots, a curved wall strays less than a tenth of the way from a straight one. That
// brings it at most 0.1 m nearer to a sloping shaft, so 0.2 m is left.
proof fn stays_clear(
  low: Int,
  high: Int,
  shaft_low: Int,
  shaft_high: Int,
  share: Int,
  straight: Int,
) {
  require 60 <= low <= 240, 60 <= high <= 240
  require 0 <= shaft_low <= low - 18, 0 <= shaft_high <= high - 18
  require 0 <= share <= 64_000, 0 <= straight <= 64_000
  require (share - straight).abs() <= 6400, (shaft_high - shaft_low).abs() <= 37
  claim 10_000 <= between(low, high, share) <= 40_000
  claim 0 <= between(shaft_low, shaft_high, straight) <= between(low, high, share) - 2000
}

proof fn share_is_modest(capacity: Int, whole: Int, below: Int, area: Int) {
  require 240 * 26 <= capacity <= 720 * 3000, 120 * least_area <= whole <= 120 * most_area
  require least_area <= area <= most_area, area <= below <= whole

  spec share = capacity * below / whole - capacity * (below - area) / whole
  claim 1 <= share and 2 * share <= capacity
  claim 0 <= capacity * (below - area) / whole <= capacity
}

// Five minutes take at least a 144th of the water, which is more than a millimeter of any layer.
proof fn falls_in_five_minutes(real: Tower, time: morning.Second) {
  require is_finely_layered(real.tank) and real.demand.total() <= 720 * real.demand.usual
  require time + 300 <= morning.length
  claim real.level_at(time + 300) < real.level_at(time)

  level_drops(real.tank, real.water_at(time + 300).remaining, real.water_at(time).remaining)
}

proof fn level_drops(layered: Tank, less: Int, more: Int) {
  require is_finely_layered(layered) and 0 <= less and more <= layered.capacity()
  require 144 * (more - less) >= layered.capacity()
  claim layered.level_of(less) < layered.level_of(more)

  spec i = layered.marks.find_where(mark => mark.liters <= less) else 0
  prove 1 <= i <= 120 and layered.marks[i].liters <= less < layered.marks[i - 1].liters
}
