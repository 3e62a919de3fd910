// The tip of the pen, which follows the pointer or the arrow keys.
import ../rules/curve { Step, step_count, time_of }
import ../rules/pen { Point }
import ../rules/tank { Level }
import ./pad

// The keys keep the tip on the curve, at one of the steps that can be moved.
type Position = away | pointed(Point) | keyed(Step)

var position = Position.away

pub live keyed_step: Step? = if @position is :keyed(step) { step } else { none }

// This is none unless the tip is somewhere between the floor and the brim.
pub live point: Point? = match @position {
  :pointed(at) if pad.is_open and Level.of(at.level) is not none => at
  :keyed(step) if pad.is_open => Point { time: time_of(step), level: pad.sketched.levels[step] }
  else => none
}

// The keys carry on from wherever the pointer left the tip.
live step_for_keys: Step? = if @position is :pointed(at) {
  pen.nearest_step(at.time).clamp(1, step_count - 1)
} else {
  @keyed_step
}

pub fn point_at(at: Point) { @position = :pointed(at) }

pub fn put_away() { @position = :away }

pub fn move_along(steps: Int) {
  target = (@step_for_keys else 0) + steps
  @position = :keyed(target.clamp(1, step_count - 1))
}

pub fn raise(millimeters: Int) {
  step = @step_for_keys else step_count / 2
  @position = :keyed(step)
  pad.place(step, pad.sketched.levels[step] + millimeters)
}
