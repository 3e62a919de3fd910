// Why the real level fell differently from the student's, as far as the two towers show it.
import ./curve { time_of }
import ./score { Span }
import ./tower { Tower }

// The first two compare the real tank with the student's, between the heights that the real level
// passed. In the others the two levels were at different heights, and the same water left both, so
// the one that fell less had the wider surface.
pub type Difference = narrower | wider | your_surface_wider | real_surface_wider

pub data Reasons { is_rush: Bool, difference: Difference? }

pub fn reasons_for(span: Span, real: Tower, built: Tower) -> Reasons {
  // There's always a reason, and the rush never hides a neck or a bulge.
  claim (result.difference is none) == (result.is_rush and real.tank.has_one_area())

  // No reason is given that would have sent the level the other way.
  claim if result.is_rush or result.difference is some(:narrower | :your_surface_wider) {
    span.real_fall > span.sketched_fall
  }

  claim if result.difference is some(:wider | :real_surface_wider) {
    span.real_fall <= span.sketched_fall
  }

  was_faster = span.real_fall > span.sketched_fall
  is_rush = was_faster and real.demand.rate_at(time_of(span.from)) > real.demand.usual
  if is_rush and real.tank.has_one_area() { return Reasons { is_rush, difference: none } }

  (low, high) = (real.level_at(time_of(span.until)), real.level_at(time_of(span.from)))
  difference: Difference = if was_faster {
    if real.tank.holds_less(built.tank, low, high) { :narrower } else { :your_surface_wider }
  } else {
    if built.tank.holds_less(real.tank, low, high) { :wider } else { :real_surface_wider }
  }

  Reasons { is_rush, difference }
}
