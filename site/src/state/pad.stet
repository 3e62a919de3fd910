// The student's sketch, and the stroke that's being added to it.
import extra/undo
import ../rules/pen { Point }
import ../rules/rounds { Round }
import ../rules/sketch { Sketch }
import ../rules/stairs { Pixel }
import ./game
import ./race

data Sheet { sketch: Sketch = Sketch(), history: undo.History<Sketch> = undo.History<Sketch>.new() }

// Only the pointer that began a stroke can add to it, so a second finger does no harm.
data Stroke { pointer: Int, pixel: Pixel, path: List<Point> }

var sheets = Round.all.map(_ => Sheet {})
var stroke: Stroke? = none

live page = Int(game.round)

pub live drawing = with_stroke(@sheets[@page].sketch, @stroke)
pub live sketched = @drawing.curve()
pub live built = @sketched.tower_like(game.real)

// A curve can't be changed while it's racing.
pub live is_open = race.phase != :racing
pub live can_undo = @is_open and @sheets[@page].history.can_undo()
pub live can_redo = @is_open and @sheets[@page].history.can_redo()

fn with_stroke(take sketch: Sketch, added: Stroke?) -> Sketch {
  if added is some(it) { sketch.add_stroke(it.path, it.pixel) }
  sketch
}

pub fn touch_down(pointer: Int, point: Point, pixel: Pixel) {
  if @is_open and @stroke is none { @stroke = Stroke { pointer, pixel, path: [point] } }
}

pub fn move(pointer: Int, point: Point) {
  if edit @stroke is some(stroke) and stroke.pointer == pointer { stroke.path.push(point) }
}

pub fn lift(pointer: Int) {
  if @stroke?.pointer == pointer { finish_stroke() }
}

// The browser cancels a touch that it takes for a resting palm, so that leaves no mark.
pub fn cancel(pointer: Int) {
  if @stroke?.pointer == pointer { @stroke = none }
}

pub fn finish_stroke() {
  finished = @stroke.take() else return
  change(sketch => sketch.add_stroke(finished.path, finished.pixel))
}

// A button that's let go in another window may never be reported.
task lift_on_leaving {
  loop {
    await Window.wait_for(["blur"])
    finish_stroke()
  }
}

fn change(make_change: fn(edit Sketch)) {
  if not @is_open { return }
  edit sheet = @sheets[@page]
  sheet.history.change(edit sheet.sketch, make_change)
}

pub fn place(step: Int, level: Int) {
  finish_stroke()
  change(sketch => sketch.place(step, level))
}

pub fn smooth() {
  finish_stroke()
  change(sketch => sketch.smooth())
}

pub fn clear() {
  finish_stroke()
  change(sketch => sketch = Sketch())
}

pub fn undo_change() {
  finish_stroke()
  if not @can_undo { return }
  edit sheet = @sheets[@page]
  sheet.history.undo(edit sheet.sketch)
}

pub fn redo_change() {
  finish_stroke()
  if not @can_redo { return }
  edit sheet = @sheets[@page]
  sheet.history.redo(edit sheet.sketch)
}

// Undo can't bring back a sketch of some other tower.
pub fn start_afresh() {
  @stroke = none
  @sheets[@page] = Sheet {}
}
