// The student's sketch of the tower that's showing.
import ../rules/pen { Point }
import ../rules/sketch { Sketch }
import ../rules/stairs { Pixel }
import ./game

pub live drawing = game.attempt.drawing()
pub live sketched = @drawing.curve()

// The tower that the sketch describes. Throughout the code, `built` is this one and never the real.
pub live built = @sketched.tower_like(game.real)

pub live is_open = game.attempt.phase() != :racing
pub live is_pen_down = game.attempt.is_pen_down()
pub live can_undo = game.attempt.can_undo()
pub live can_redo = game.attempt.can_redo()

pub fn touch_down(pointer: Int, point: Point, pixel: Pixel) {
  game.update(it => it.touch_down(pointer, point, pixel))
}

pub fn move(pointer: Int, path: [Point]) { game.update(it => it.move(pointer, path)) }
pub fn lift(pointer: Int) { game.update(it => it.lift(pointer)) }
pub fn cancel(pointer: Int) { game.update(it => it.cancel(pointer)) }
pub fn finish_stroke() { game.update(it => it.finish_stroke()) }

// A button that's let go in another window, or after a reload, may never be reported.
task lift_on_leaving {
  loop {
    await Window.wait_for(["blur", "pagehide"])
    finish_stroke()
  }
}

fn change(make_change: fn(edit Sketch)) {
  var changed = @drawing
  make_change(edit changed)
  game.update(it => it.redraw(changed))
}

pub fn place(step: Int, level: Int) { change(sketch => sketch.place(step, level)) }
pub fn smooth() { change(sketch => sketch.smooth()) }
pub fn clear() { change(sketch => sketch = Sketch()) }
pub fn undo_change() { game.update(it => it.undo_change()) }
pub fn redo_change() { game.update(it => it.redo_change()) }
