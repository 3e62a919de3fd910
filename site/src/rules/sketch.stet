// A sketch is what the student has drawn so far. Straight lines bridge whatever they've left out.
import ./curve { Curve, Step, step_count, step_length, time_of }
import ./pen { Point }
import ./tank { Level }

// The two ends are given, and can't be moved.
pub type Sketch { levels: List<Level?> }
  claim @levels.size == step_count + 1
  claim @levels[0] == some(tank.height) and @levels[step_count] == some(0)

pub fn Sketch.new() -> Sketch {
  claim every step in 1..step_count { not result.has(step) }

  var levels = List<Level?>.filled(step_count + 1, none)
  levels[0] = tank.height
  levels[step_count] = 0
  Sketch { levels }
}

pub fn Sketch.has(self, step: Step) -> Bool { @levels[step] is not none }

pub fn Sketch.is_blank(self) -> Bool { self == Sketch() }

pub fn Sketch.curve(self) -> Curve {
  claim never panics
  claim every step in 0..=step_count {
    if @levels[step] is some(level) { result.levels[step] == level }
  }

  Curve { levels: List.filled_by(step_count + 1, step => @bridged_level(step)) }
}

// A step that was left out lies on the straight line between the nearest two that were drawn.
pub proof fn gaps_are_bridged(sketch: Sketch, before: Step, step: Step, after: Step) {
  require before < step < after and sketch.has(before) and sketch.has(after)
  require every between in before + 1..after { not sketch.has(between) }

  spec levels = sketch.curve().levels
  spec part = time_of(step) - time_of(before)
  spec whole = time_of(after) - time_of(before)
  claim curve.is_on_line(levels[step], levels[before], levels[after], part, whole)

  prove sketch.levels[..step].find_last_where(it => it is not none) == some(before)
  prove sketch.levels[step..][after - step] is not none
  prove sketch.levels[step..].find_where(it => it is not none) == some(after - step)
  prove levels[step] == sketch.bridged_level(step)
  prove pen.crossing(sketch.point(before), sketch.point(after), time_of(step)) == some(levels[step])
  prove sketch.point(before).level == levels[before] and sketch.point(after).level == levels[after]
}

fn Sketch.bridged_level(self, step: Step) -> Level {
  if @levels[step] is some(level) { return level }
  before = @levels[..step].find_last_where(it => it is not none) else panic("the start is given")
  ahead = @levels[step..].find_where(it => it is not none) else panic("the end is given")
  pen.crossing(@point(before), @point(step + ahead), time_of(step)) else panic("it's between them")
}

fn Sketch.point(self, step: Step) -> Point {
  Point { time: time_of(step), level: @levels[step] else panic("this step has been drawn") }
}

// Sets one step's level, as near to `level` as the tank allows.
pub fn Sketch.place(edit self, step: Int, level: Int) {
  claim every other in 1..step_count {
    @levels[other]
      == if other == step { some(level.clamp(0, tank.height)) } else { old @levels[other] }
  }

  if 0 < step < step_count { @levels[step] = level.clamp(0, tank.height) }
}

// The path is where the pen went between touching down and lifting. If it stayed within a step of
// where it began, that's a tap, which places one point.
pub fn Sketch.add_stroke(edit self, path: [Point]) {
  claim never panics

  first = path.first() else return
  if path.all(point => (point.time - first.time).abs() < step_length) {
    @add_tap(first.time, path[path.size - 1].level)
    return
  }

  for i in 1..path.size { @add_line(path[i - 1], path[i]) }
}

// A tap on one of the ends, or on a label above or below the grid, isn't meant as a point.
fn Sketch.add_tap(edit self, time: pen.Coordinate, level: Int) {
  nearest_step = (time + step_length / 2).floor_div(step_length)
  if 0 <= level <= tank.height { @place(nearest_step, level) }
}

fn Sketch.add_line(edit self, from: Point, to: Point) {
  for step in 1..step_count {
    if pen.crossing(from, to, time_of(step)) is some(level) { @place(step, level) }
  }
}

// Irons out a shaky hand, by moving each level toward its neighbors.
pub fn Sketch.smooth(edit self) {
  claim if (old self).curve().falls_throughout() { @curve().falls_throughout() }

  levels = @curve().levels
  for step in 1..step_count {
    @place(step, (levels[step - 1] + 2 * levels[step] + levels[step + 1]) / 4)
  }
}
