// A curve gives the level at every five minutes of the morning, and runs straight in between.
import json { Json }
import ./morning { Second }
import ./tank { Level, Mark, Tank }
import ./tower { Tower }

pub const step_length = 5 * 60
pub const step_count = morning.length / step_length

// Counts the five minutes that have passed.
pub type Step = Int where 0 <= it <= step_count

pub fn time_of(step: Step) -> Second { step * step_length }

// Every curve starts full and ends empty, as every tower does.
pub data Curve { levels: List<Level> }
  where levels.size == step_count + 1 and levels[0] == tank.height and levels[step_count] == 0

pub Curve is Json { is_saved = true }

pub fn traced_by(draining: Tower) -> Curve {
  claim every step in 0..=step_count { result.levels[step] == draining.level_at(time_of(step)) }

  Curve { levels: List.filled_by(step_count + 1, step => draining.level_at(time_of(step))) }
}

// Whether `level` is `part / whole` of the way from one level to another, rounded down.
pub spec fn is_on_line(level: Int, from: Int, to: Int, part: Int, whole: Int) -> Bool {
  level * whole <= from * (whole - part) + to * part < (level + 1) * whole
}

pub fn Curve.level_at(self, time: Second) -> Level {
  claim never panics
  claim every i in 0..step_count {
    if time_of(i) <= time <= time_of(i + 1) {
      is_on_line(result, @levels[i], @levels[i + 1], time - time_of(i), step_length)
    }
  }

  step = min(time / step_length, step_count - 1)
  (before, after) = (@levels[step], @levels[step + 1])
  before + ((after - before) * (time - time_of(step))).floor_div(step_length)
}

fn Curve.falls_after(self, step: Int) -> Bool { @levels[step + 1] < @levels[step] }

pub fn Curve.falls_throughout(self) -> Bool {
  claim result == every later in 0..=step_count {
    every earlier in 0..later { @levels[later] < @levels[earlier] }
  }

  every step in 0..step_count { @falls_after(step) }
}

// To rise, water would have to flow back in. To stay flat, the tank would have to be endlessly
// wide.
pub type Fault = rises | flat

fn Curve.fault_after(self, step: Step) -> Fault? {
  if @levels[step + 1] > @levels[step] { return :rises }
  if @levels[step + 1] == @levels[step] { return :flat }
  none
}

// A part of a curve that no tower could follow. It counts as rising if any of it rises.
pub data Stretch { from: Step, until: Step, fault: Fault }

pub fn Stretch.covers(self, step: Int) -> Bool { @from <= step < @until }

spec fn Curve.never_falls_in(self, stretch: Stretch) -> Bool {
  stretch.from < stretch.until
    and (every step in stretch.from..stretch.until { not @falls_after(step) })
}

spec fn Curve.is_named_rightly(self, stretch: Stretch) -> Bool {
  (stretch.fault == :flat)
    == (every step in stretch.from..stretch.until { @levels[step + 1] == @levels[step] })
}

pub fn Curve.impossible_stretches(self) -> List<Stretch> {
  claim never panics
  claim every step in 0..step_count { @falls_after(step) or result.any(it => it.covers(step)) }
  claim every stretch in result { @never_falls_in(stretch) }
  claim result.is_empty() == @falls_throughout()
  claim every stretch in result { @is_named_rightly(stretch) }

  // They're in order, and no two touch, so each is as long as it can be.
  claim every i in 1..result.size { result[i - 1].until < result[i].from }

  var stretches = List<Stretch>()
  for step in 0..step_count {
    // So far, the stretches cover every step that doesn't fall.
    invariant every done in 0..step { @falls_after(done) or stretches.any(it => it.covers(done)) }

    // And they cover no step that does.
    invariant every stretch in stretches { @never_falls_in(stretch) }
    invariant every stretch in stretches { @is_named_rightly(stretch) and stretch.until <= step }

    fault = @fault_after(step) else continue
    if stretches.last() is some(last) and last.until == step {
      worst = if fault == :rises { fault } else { last.fault }
      stretches[stretches.size - 1] = Stretch { from: last.from, until: step + 1, fault: worst }
    } else {
      stretches.push(Stretch { from: step, until: step + 1, fault })
    }
  }

  stretches
}

// The tower that would drain along this curve, if it had the real one's town and shaft. Whatever
// the town draws in a step has to fit between the levels at that step's two ends.
pub fn Curve.tower_like(self, real: Tower) -> Tower? {
  claim never panics
  claim (result is not none) == @falls_throughout()
  claim if result is some(built) {
    built.tank.capacity() == real.tank.capacity()
      and built.demand == real.demand
      and identical(built.shaft, real.shaft)
      and (every step in 0..=step_count { built.level_at(time_of(step)) == @levels[step] })
  }

  if not @falls_throughout() { return none }
  marks = List.filled_by(step_count + 1, step => {
    Mark { level: @levels[step], liters: real.water_at(time_of(step)).remaining }
  })

  prove every later in 0..=step_count {
    every earlier in 0..later {
      marks[later].level < marks[earlier].level and marks[later].liters < marks[earlier].liters
    }
  } by {
    keeps_falling(self, earlier, later)
    morning.water_only_leaves(real.demand, time_of(earlier), time_of(later))
  }

  Tower(Tank(marks), real.demand, real.shaft)
}

// A curve that falls at each step is lower at any later one.
proof fn keeps_falling(falling: Curve, earlier: Step, later: Step) {
  require falling.falls_throughout() and earlier < later
  claim falling.levels[later] < falling.levels[earlier]

  if earlier < later - 1 { keeps_falling(falling, earlier, later - 1) }
}
