// A sketch is what the student has drawn so far. Straight lines bridge whatever they've left out.
import json { Json }
import ./curve { Curve, Step, step_count, step_length, time_of }
import ./pen { Point }
import ./stairs { Pixel, Readings }
import ./tank { Level }

// The two ends are given, and can't be moved.
pub type Sketch { levels: List<Level?> }
  claim @levels.size == step_count + 1
  claim @levels[0] == some(tank.height) and @levels[step_count] == some(0)

pub Sketch is Json { is_saved = true }

pub fn Sketch.new() -> Sketch {
  claim every step in 1..step_count { not result.has(step) }

  var levels = List<Level?>.filled(step_count + 1, none)
  levels[0] = tank.height
  levels[step_count] = 0
  Sketch { levels }
}

pub fn Sketch.has(self, step: Step) -> Bool { @levels[step] is not none }

pub fn Sketch.is_blank(self) -> Bool { self == Sketch() }

pub fn Sketch.curve(self) -> Curve {
  claim never panics
  claim every step in 0..=step_count {
    if @levels[step] is some(level) { result.levels[step] == level }
  }

  Curve { levels: List.filled_by(step_count + 1, step => @bridged_level(step)) }
}

// A step that was left out lies on the straight line between the nearest two that were drawn.
pub proof fn gaps_are_bridged(sketch: Sketch, before: Step, step: Step, after: Step) {
  require before < step < after and sketch.has(before) and sketch.has(after)
  require every between in before + 1..after { not sketch.has(between) }

  spec levels = sketch.curve().levels
  spec part = time_of(step) - time_of(before)
  spec whole = time_of(after) - time_of(before)
  claim curve.is_on_line(levels[step], levels[before], levels[after], part, whole)
}

fn Sketch.bridged_level(self, step: Step) -> Level {
  if @levels[step] is some(level) { return level }
  before = @levels[..step].find_last_where(it => it is not none) else panic("the start is given")
  ahead = @levels[step..].find_where(it => it is not none) else panic("the end is given")
  pen.crossing(@point(before), @point(step + ahead), time_of(step)) else panic("it's between them")
}

fn Sketch.point(self, step: Step) -> Point {
  Point { time: time_of(step), level: @levels[step] else panic("this step has been drawn") }
}

// Sets one step's level, as near to `level` as the tank allows.
pub fn Sketch.place(edit self, step: Int, level: Int) {
  claim every other in 1..step_count {
    @levels[other]
      == if other == step { some(level.clamp(0, tank.height)) } else { old @levels[other] }
  }

  if 0 < step < step_count { @levels[step] = level.clamp(0, tank.height) }
}

// The path is where the pen went between touching down and lifting. If it stayed within a step of
// where it began, that's a tap, which places one point.
pub fn Sketch.add_stroke(edit self, path: [Point], pixel: Pixel) {
  claim never panics
  claim if not is_tap(path) {
    every step in 1..step_count {
      if pen.level_left_by(path, time_of(step)) is some(level) {
        @levels[step] == stairs.straightened(readings(path), pixel)[step]
          and @levels[step] is some(placed)
          and (placed - level.clamp(0, tank.height)).abs() <= pixel
      } else {
        @levels[step] == old @levels[step]
      }
    }
  }

  claim if is_tap(path) and path.last() is some(last) {
    every step in 1..step_count {
      if -150 <= path[0].time - time_of(step) < 150 and 0 <= last.level <= tank.height {
        @levels[step] == last.level
      } else {
        @levels[step] == old @levels[step]
      }
    }
  }

  first = path.first() else return
  if is_tap(path) {
    @add_tap(first.time, path[path.size - 1].level)
    return
  }

  @draw_over(stairs.straightened(readings(path), pixel))
}

fn is_tap(path: [Point]) -> Bool {
  path.all(point => (point.time - path[0].time).abs() < step_length)
}

// The level that a path gives to each step that it passes, along with the two that are given.
fn readings(path: [Point]) -> Readings {
  List.filled_by(step_count + 1, step => reading(path, step))
}

fn reading(path: [Point], step: Step) -> Level? {
  if step == 0 { return tank.height }
  if step == step_count { return 0 }
  (try pen.last_crossing(path, time_of(step))).clamp(0, tank.height)
}

fn Sketch.draw_over(edit self, drawn: Readings) {
  claim every step in 1..step_count {
    @levels[step] == if drawn[step] is none { old @levels[step] } else { drawn[step] }
  }

  for step in 1..step_count {
    if drawn[step] is some(level) { @place(step, level) }
  }
}

pub fn Sketch.with_stroke(self, path: [Point], pixel: Pixel) -> Sketch {
  var changed = self
  changed.add_stroke(path, pixel)
  changed
}

// An extra point anywhere along a stroke's lines changes nothing, and so nor do any number of them.
pub proof fn speed_changes_nothing(
  sketch: Sketch,
  slow: [Point],
  quick: [Point],
  extra: Int,
  pixel: Pixel,
) {
  require pen.has_extra_point(slow, quick, extra)
  claim sketch.with_stroke(slow, pixel) == sketch.with_stroke(quick, pixel)

  // The extra point is between two others, so it can't be the one that's furthest from the start.
  prove is_tap(slow) == is_tap(quick)
  prove every step in 0..=step_count { reading(slow, step) == reading(quick, step) } by {
    pen.slow_path_leaves_the_same(slow, quick, extra, time_of(step))
  }

  prove readings(slow) == readings(quick)
}

// A tap on one of the ends, or on a label above or below the grid, isn't meant as a point.
fn Sketch.add_tap(edit self, time: pen.Coordinate, level: Int) {
  if 0 <= level <= tank.height { @place(pen.nearest_step(time), level) }
}

// Irons out a shaky hand, by moving each level toward its neighbors.
pub fn Sketch.smooth(edit self) {
  claim if (old self).curve().falls_throughout() { @curve().falls_throughout() }
  claim every step in 0..step_count {
    if is_wobble((old self).curve(), step) { @curve().levels[step + 1] < @curve().levels[step] }
  }

  levels = @curve().levels
  for step in 1..step_count {
    @place(step, (levels[step - 1] + 2 * levels[step] + levels[step + 1]) / 4)
  }
}

// Whether the quarter of an hour around a step falls at least 4 mm further than that step rises.
spec fn is_wobble(drawn: Curve, step: Int) -> Bool {
  rise = drawn.levels[step + 1] - drawn.levels[step]
  rise >= 0 and drawn.levels[max(step - 1, 0)] - drawn.levels[min(step + 2, step_count)] >= rise + 4
}
