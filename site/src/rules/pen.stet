// Where a pen has been. A point doesn't say when the pen was there, so nothing that's made from
// points can depend on that.
import ./curve { is_on_line, step_length }

pub const reach = 1_000_000

// A point may be off the chart. If it were moved to the edge, a quick stroke that left the chart
// would be bent more than a slow one.
pub type Coordinate = Int where -reach <= it <= reach

// A place on the chart, in seconds since six o'clock and millimeters above the floor.
pub data Point { time: Coordinate, level: Coordinate }

// This is off the chart if the time is.
pub fn nearest_step(time: Coordinate) -> Int { (time + step_length / 2).floor_div(step_length) }

// The level at which the line between two points passes `time`, rounded down, if it does.
pub fn crossing(from: Point, to: Point, time: Int) -> Int? {
  spec left = if from.time < to.time { from } else { to }
  spec right = if from.time < to.time { to } else { from }
  claim (result is not none) == (left.time <= time <= right.time and left.time < right.time)
  claim if result is some(level) {
    is_on_line(level, left.level, right.level, time - left.time, right.time - left.time)
  }

  if from.time > to.time { return level_between(to, from, time) }
  level_between(from, to, time)
}

fn level_between(left: Point, right: Point, time: Int) -> Int? {
  if left.time == right.time or not (left.time <= time <= right.time) { return none }
  left.level + ((right.level - left.level) * (time - left.time)).floor_div(right.time - left.time)
}

// The level at which the pen last passed `time`, if it ever did.
pub fn last_crossing(path: [Point], time: Int) -> Int? {
  claim result == level_left_by(path, time)

  for end in reverse 1..path.size {
    if crossing(path[end - 1], path[end], time) is some(level) { return level }
  }

  none
}

// Each line of a path draws over those before it.
pub spec fn level_left_by(path: [Point], time: Int) -> Int? {
  if path.size < 2 { return none }
  if crossing(path[path.size - 2], path[path.size - 1], time) is some(level) { return level }
  level_left_by(path[..path.size - 1], time)
}

// The line may be upright, and `middle` may repeat one of its ends, as it does when the pen rests.
pub spec fn lies_on_line(middle: Point, from: Point, to: Point) -> Bool {
  min(from.time, to.time) <= middle.time <= max(from.time, to.time)
    and (middle.level - from.level) * (to.time - from.time)
      == (to.level - from.level) * (middle.time - from.time)
}

// `slow` is `quick` with one more point, at `extra`, on the line between its neighbors.
pub spec fn has_extra_point(slow: [Point], quick: [Point], extra: Int) -> Bool {
  0 < extra < quick.size
    and slow.size == quick.size + 1
    and slow[..extra] == quick[..extra]
    and (every i in extra..quick.size { slow[i + 1] == quick[i] })
    and lies_on_line(slow[extra], quick[extra - 1], quick[extra])
}

pub proof fn slow_path_leaves_the_same(slow: [Point], quick: [Point], extra: Int, time: Int) {
  require has_extra_point(slow, quick, extra)
  claim level_left_by(slow, time) == level_left_by(quick, time)

  if extra == quick.size - 1 {
    extra_point_changes_nothing(quick[extra - 1], slow[extra], quick[extra], time)
  } else {
    slow_path_leaves_the_same(slow[..slow.size - 1], quick[..quick.size - 1], extra, time)
  }
}

// A slow hand reports more points along a line than a quick one does, and they change nothing.
pub proof fn extra_point_changes_nothing(from: Point, middle: Point, to: Point, time: Int) {
  require lies_on_line(middle, from, to)
  claim crossing(from, to, time)
    == if crossing(middle, to, time) is some(level) {
      some(level)
    } else {
      crossing(from, middle, time)
    }

  if from.time < middle.time < to.time {
    halves_agree(from, middle, to, time)
  } else if to.time < middle.time < from.time {
    halves_agree(to, middle, from, time)
  } else {
    prove from.time == to.time or middle == from or middle == to
  }
}

proof fn halves_agree(left: Point, middle: Point, right: Point, time: Int) {
  require left.time < middle.time < right.time and lies_on_line(middle, left, right)

  spec whole = level_between(left, right, time)
  claim if left.time <= time <= middle.time { level_between(left, middle, time) == whole }
  claim if middle.time <= time <= right.time { level_between(middle, right, time) == whole }

  (rise, run) = (right.level - left.level, right.time - left.time)
  (first_rise, first_run) = (middle.level - left.level, middle.time - left.time)
  (second_rise, second_run) = (right.level - middle.level, right.time - middle.time)
  same_fraction(rise * (time - left.time), run, first_rise * (time - left.time), first_run, 0)
  same_fraction(
    rise * (time - left.time),
    run,
    second_rise * (time - middle.time),
    second_run,
    first_rise,
  )
}

// If a / b is exactly `whole` more than c / d, that's still so once both are rounded down.
proof fn same_fraction(a: Int, b: Int, c: Int, d: Int, whole: Int) {
  require b > 0 and d > 0 and a * d == (c + whole * d) * b
  claim a.floor_div(b) == c.floor_div(d) + whole

  (first, second) = (a.floor_div(b), c.floor_div(d))
  prove first * b <= a < (first + 1) * b
  prove second * d <= c < (second + 1) * d
}
