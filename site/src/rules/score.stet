// A score compares two curves, and nothing else goes into it.
import ./curve { Curve, Step, step_count }

pub type Percent = Int where 0 <= it <= 100
pub type Stars = Int where 0 <= it <= 3

// An average gap of this many millimeters earns nothing for closeness.
const worst_gap = 1500

// Steepness is judged over twenty minutes at a time, so that a shaky hand costs little.
const span_steps = 4
const span_count = step_count / span_steps

// If the spans' falls are out by this many millimeters in all, that earns nothing for steepness.
const worst_miss = 9000
const notable_miss = 200

pub data Score { points: Percent, closeness: Percent, steepness: Percent, average_gap: Int }

// How far apart two curves are, added up over every five minutes.
pub spec fn gap_between(a: Curve, b: Curve) -> Int {
  range_list(0, 49).sum(step => (a.levels[step] - b.levels[step]).abs())
}

// How much the gap between two curves changes, added up over every twenty minutes.
pub spec fn drift_between(a: Curve, b: Curve) -> Int {
  range_list(0, 12).sum(i => {
    ((a.levels[4 * i] - b.levels[4 * i]) - (a.levels[4 * i + 4] - b.levels[4 * i + 4])).abs()
  })
}

pub fn compare(sketched: Curve, real: Curve) -> Score {
  claim never panics

  // The numbers are README.md's. Closeness runs out at 1.5 m, and steepness at 9 m.
  claim result.average_gap == gap_between(sketched, real) / 48
  claim result.closeness == max(100 - result.average_gap / 15, 0)
  claim result.steepness == max(100 - drift_between(sketched, real) / 90, 0)
  claim 0 <= result.closeness + result.steepness - 2 * result.points <= 1
  claim if sketched == real { result.points == 100 }
  claim if result.points == 100 { result.average_gap < 15 }

  average_gap = total_gap(sketched, real) / step_count
  closeness = percent_left(average_gap, worst_gap)
  steepness = percent_left(spans(sketched, real).sum(span => span.miss()), worst_miss)
  Score { points: (closeness + steepness) / 2, closeness, steepness, average_gap }
}

// A curve that's further out in both ways never gets more points. If it's out by another 15 mm on
// average and another 90 mm in steepness, it gets fewer, as long as there are any to lose.
pub proof fn further_out_scores_less(near: Curve, far: Curve, real: Curve) {
  spec more_gap = gap_between(far, real) - gap_between(near, real)
  spec more_drift = drift_between(far, real) - drift_between(near, real)
  spec better = compare(near, real)
  claim if more_gap >= 0 and more_drift >= 0 { compare(far, real).points <= better.points }
  claim if more_gap >= 48 * 15
      and more_drift >= 90
      and min(better.closeness, better.steepness) > 0 {
    compare(far, real).points < better.points
  }
}

fn total_gap(sketched: Curve, real: Curve) -> Int {
  List.filled_by(step_count, step => (sketched.levels[step] - real.levels[step]).abs()).sum()
}

fn percent_left(error: Int, worst: Int) -> Percent { 100 - min(error, worst) * 100 / worst }

// How far each curve falls between two steps, in millimeters.
pub data Span { from: Step, until: Step, sketched_fall: Int, real_fall: Int }

pub fn Span.miss(self) -> Int { (@sketched_fall - @real_fall).abs() }

fn spans(sketched: Curve, real: Curve) -> List<Span> {
  List.filled_by(span_count, index => {
    (from, until) = (index * span_steps, (index + 1) * span_steps)
    Span {
      from,
      until,
      sketched_fall: sketched.levels[from] - sketched.levels[until],
      real_fall: real.levels[from] - real.levels[until],
    }
  })
}

// The twenty minutes in which the sketch's steepness is furthest out, if that's worth a mention.
pub fn worst_span(sketched: Curve, real: Curve) -> Span? {
  claim every span in spans(sketched, real) {
    if result is some(worst) { span.miss() <= worst.miss() } else { span.miss() < 200 }
  }

  claim if result is some(worst) {
    worst.until == worst.from + 4
      and worst.sketched_fall == sketched.levels[worst.from] - sketched.levels[worst.until]
      and worst.real_fall == real.levels[worst.from] - real.levels[worst.until]
  }

  spans(sketched, real).filter(span => span.miss() >= notable_miss).max_by(span => span.miss())
}

pub const one_star = 50
pub const two_stars = 65
pub const three_stars = 80

pub fn stars_for(points: Percent) -> Stars {
  claim (result >= 1) == (points >= 50)
    and (result >= 2) == (points >= 65)
    and (result == 3) == (points >= 80)

  [one_star, two_stars, three_stars].count(needed => points >= needed)
}

// The points that count toward stars. A curve that no tower could follow has none, however close.
pub fn counted_points(sketched: Curve, real: Curve) -> Percent? {
  if sketched.falls_throughout() { compare(sketched, real).points } else { none }
}

pub fn stars_earned(sketched: Curve, real: Curve) -> Stars {
  claim if sketched.impossible_stretches().is_empty() {
    result == stars_for(compare(sketched, real).points)
  } else {
    result == 0
  }

  // Whatever the formula, it mustn't hand its top mark to a curve that's plainly wrong.
  claim if gap_between(sketched, real) >= 48 * 1000 { result < 3 }

  stars_for(counted_points(sketched, real) else 0)
}
