// A mouse may report whole pixels. A gentle slope that's drawn slowly then arrives as stairs, whose
// flat treads would be called impossible. This puts the slope back.
import ./curve { Step, step_count }
import ./tank { Level }

part proofs/stairs

// How many millimeters of level one pixel covers.
pub type Pixel = Int where 1 <= it <= tank.height

// A level for each step that a stroke passed.
pub type Readings = List<Level?> where it.size == step_count + 1

pub fn fall_after(levels: Readings, step: Int) -> Int? {
  if not (0 <= step < step_count) { return none }
  (try levels[step]) - (try levels[step + 1])
}

pub fn straightened(drawn: Readings, pixel: Pixel) -> Readings {
  claim never panics
  claim is_faithful(result, drawn, pixel)
  claim if not has_flat_step(drawn) { result == drawn }
  claim keeps_ledges(result, drawn, pixel)
  claim every flight: Ramp {
    if flight.is_lone_flight(drawn, pixel) { flight.falls_in(result) }
  }

  var levels: Readings = drawn
  for step in 0..step_count {
    invariant is_faithful(levels, drawn, pixel)
    invariant every flight: Ramp {
      if flight.is_lone_flight(drawn, pixel) { flight.is_done_before(step, levels, drawn) }
    }

    if fall_after(levels, step) != 0 { continue }
    ramp = longest_ramp(levels, drawn, step, pixel) else continue
    proof ramp_keeps_ledges(ramp, levels, drawn, pixel)
    prove every flight: Ramp {
      if flight.is_lone_flight(drawn, pixel) {
        flight.is_done_before(step + 1, ramp.laid_on(levels), drawn)
      }
    } by {
      ramp_advances_flight(ramp, flight, step, levels, drawn, pixel)
    }

    levels = ramp.laid_on(levels)
  }

  levels
}

pub spec fn has_flat_step(levels: Readings) -> Bool {
  any step in 0..step_count { fall_after(levels, step) == 0 }
}

// No level has moved by more than a pixel, each fall still falls, and each rise is just as it was.
pub spec fn is_faithful(levels: Readings, drawn: Readings, pixel: Pixel) -> Bool {
  (every step in 0..=step_count {
    if levels[step] is some(level) {
      is_near(drawn[step], level, pixel)
    } else {
      drawn[step] is none
    }
  })
    and (every step in 0..step_count {
      if fall_after(drawn, step) is some(was) and fall_after(levels, step) is some(now) {
        if was < 0 { now == was } else { now >= min(was, 1) }
      }
    })
}

// A ledge was meant to be flat. It's left so, but for as many steps at each end as that corner has.
pub spec fn keeps_ledges(levels: Readings, drawn: Readings, pixel: Pixel) -> Bool {
  every ledge: Ledge {
    if ledge.lies_in(drawn, pixel) and ledge.middle_from() < ledge.middle_until() {
      every step in ledge.middle_from()..=ledge.middle_until() { levels[step] == drawn[step] }
    }
  }
}

// One flat stretch between steep steps, with a corner at each end that may be rounded. The first
// corner runs from `start` to `from`, and the second from `until` to `end`.
data Ledge { start: Step, from: Step, until: Step, end: Step } where start <= from < until <= end

spec fn Ledge.lies_in(self, drawn: Readings, pixel: Pixel) -> Bool {
  (every step in @from..=@until { drawn[step] == drawn[@from] })
    and (every step in @start..@end { @from <= step < @until or fall_after(drawn, step) != 0 })
    and not is_gentle(fall_after(drawn, @start - 1), pixel)
    and not is_gentle(fall_after(drawn, @end), pixel)
}

spec fn Ledge.middle_from(self) -> Int { @from + (@from - @start) }
spec fn Ledge.middle_until(self) -> Int { @until - (@end - @until) }

// Stairs that keep within a pixel of this ramp, and have no other gentle fall on either side. This
// doesn't ask the code which ramps it accepts, since the code could then accept none.
spec fn Ramp.is_lone_flight(self, drawn: Readings, pixel: Pixel) -> Bool {
  @rests_on(drawn)
    and @top - @bottom <= pixel * (@until - @from)
    and (every step in @from..@until {
      is_near(drawn[step], @level_at(step), pixel)
        and fall_after(drawn, step) is some(fall)
        and fall >= 0
    })
    and ((@top - @bottom > pixel and not @is_mostly_one_tread(drawn))
      or (fall_after(drawn, @from) == 0 and fall_after(drawn, @until - 1) == 0))
    and not is_gentle(fall_after(drawn, @from - 1), pixel)
    and not is_gentle(fall_after(drawn, @until), pixel)
}

spec fn Ramp.is_mostly_one_tread(self, drawn: Readings) -> Bool {
  any last in @from..=@until {
    any first in @from..last {
      drawn[first] == drawn[last] and 2 * (last - first) > @until - @from
    }
  }
}

spec fn Ramp.suits(self, levels: Readings, drawn: Readings, pixel: Pixel) -> Bool {
  @rests_on(levels) and @fits(levels, drawn, pixel) and @spans_stairs(drawn, pixel)
}

spec fn Ramp.falls_in(self, levels: Readings) -> Bool {
  every step in @from..@until { fall_after(levels, step) is some(fall) and fall > 0 }
}

spec fn is_gentle(fall: Int?, pixel: Pixel) -> Bool {
  fall is some(size) and 0 <= size <= 3 * pixel
}

fn is_near(reading: Level?, level: Level, pixel: Pixel) -> Bool {
  reading is some(drawn) and (drawn - level).abs() <= pixel
}

// A straight line that's steep enough to fall at every step.
data Ramp { from: Step, until: Step, top: Level, bottom: Level }
  where 0 < until - from <= top - bottom

fn Ramp.level_at(self, step: Step) -> Level {
  require @from <= step <= @until

  @bottom + (@top - @bottom) * (@until - step) / (@until - @from)
}

spec fn Ramp.rests_on(self, levels: Readings) -> Bool {
  levels[@from] == @top and levels[@until] == @bottom
}

fn Ramp.laid_on(self, levels: Readings) -> Readings {
  List.filled_by(step_count + 1, step => {
    if @from <= step <= @until { some(@level_at(step)) } else { levels[step] }
  })
}

// The longest ramp over a flat step that whole pixels could have turned into these stairs.
fn longest_ramp(levels: Readings, drawn: Readings, flat: Step, pixel: Pixel) -> Ramp? {
  claim never panics
  claim if result is some(ramp) { ramp.suits(levels, drawn, pixel) }
  claim if result is some(ramp) { ramp.from <= flat < ramp.until }
  claim every other: Ramp {
    if other.from <= flat < other.until and other.suits(levels, drawn, pixel) {
      result is some(ramp) and ramp.until - ramp.from >= other.until - other.from
    }
  }

  for length in reverse 2..=step_count {
    for from in max(flat + 1 - length, 0)..=min(flat, step_count - length) {
      (some(top), some(bottom)) = (levels[from], levels[from + length]) else continue
      if top - bottom < length { continue }
      ramp = Ramp { from, until: from + length, top, bottom }
      if ramp.fits(levels, drawn, pixel) and ramp.spans_stairs(drawn, pixel) { return ramp }
    }
  }

  none
}

// A line that fell by more than a pixel a step wouldn't have left a flat one. Ramps can overlap, so
// each is held to what was drawn, and not to the one before it.
fn Ramp.fits(self, levels: Readings, drawn: Readings, pixel: Pixel) -> Bool {
  @top - @bottom <= pixel * (@until - @from)
    and (every step in @from..@until {
      is_near(drawn[step], @level_at(step), pixel)
        and fall_after(levels, step) is some(fall)
        and fall >= 0
    })
}

// Stairs show two treads, or else one that's at most half of their length. A longer one is a flat
// stretch, and the slivers of fall beside it are its corners.
fn Ramp.spans_stairs(self, drawn: Readings, pixel: Pixel) -> Bool {
  is_flat_at_both_ends = fall_after(drawn, @from) == 0 and fall_after(drawn, @until - 1) == 0
  if is_flat_at_both_ends and drawn[@from] != drawn[@until] { return true }

  too_long = (@until - @from) / 2 + 1
  @top - @bottom > pixel
    and (every step in @from..=@until - too_long { drawn[step] != drawn[step + too_long] })
}
