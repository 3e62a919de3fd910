// A score compares two curves, and nothing else goes into it.
import ./curve { Curve, Step, step_count }

pub type Percent = Int where 0 <= it <= 100
pub type Stars = Int where 0 <= it <= 3

// An average gap of this many millimeters earns nothing for closeness.
const worst_gap = 1500

// Steepness is judged over twenty minutes at a time, so that a shaky hand costs little.
const span_steps = 4
const span_count = step_count / span_steps

// If the spans' falls are out by this many millimeters in all, that earns nothing for steepness.
const worst_miss = 9000
const notable_miss = 200

pub data Score { points: Percent, closeness: Percent, steepness: Percent, average_gap: Int }

pub fn compare(sketched: Curve, real: Curve) -> Score {
  claim never panics
  claim if sketched == real { result.points == 100 }
  claim if result.points == 100 { result.average_gap < 15 }

  average_gap = total_gap(sketched, real) / step_count
  closeness = percent_left(average_gap, worst_gap)
  steepness = percent_left(spans(sketched, real).sum(span => span.miss()), worst_miss)
  Score { points: (closeness + steepness) / 2, closeness, steepness, average_gap }
}

fn total_gap(sketched: Curve, real: Curve) -> Int {
  List.filled_by(step_count, step => (sketched.levels[step] - real.levels[step]).abs()).sum()
}

fn percent_left(error: Int, worst: Int) -> Percent { 100 - min(error, worst) * 100 / worst }

// How far each curve falls between two steps, in millimeters.
pub data Span { from: Step, until: Step, sketched_fall: Int, real_fall: Int }

pub fn Span.miss(self) -> Int { (@sketched_fall - @real_fall).abs() }

fn spans(sketched: Curve, real: Curve) -> List<Span> {
  List.filled_by(span_count, index => {
    (from, until) = (index * span_steps, (index + 1) * span_steps)
    Span {
      from,
      until,
      sketched_fall: sketched.levels[from] - sketched.levels[until],
      real_fall: real.levels[from] - real.levels[until],
    }
  })
}

// The twenty minutes in which the sketch's steepness is furthest out, if that's worth a mention.
pub fn worst_span(sketched: Curve, real: Curve) -> Span? {
  spans(sketched, real).filter(span => span.miss() >= notable_miss).max_by(span => span.miss())
}

pub const one_star = 50
pub const two_stars = 65
pub const three_stars = 80

pub fn stars_for(points: Percent) -> Stars {
  [one_star, two_stars, three_stars].count(needed => points >= needed)
}

// A curve that no tower could follow earns no stars, however close it is.
pub fn stars_earned(sketched: Curve, real: Curve) -> Stars {
  if sketched.falls_throughout() { stars_for(compare(sketched, real).points) } else { 0 }
}
