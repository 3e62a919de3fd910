// A student's go at one tower: the sketch, the stroke that's being added to it, and the race.
import extra/undo
import ./curve { Curve }
import ./pen { Point }
import ./sketch { Sketch }
import ./stairs { Pixel }

pub type Phase = sketching | racing | reviewing

// Only the pointer that began a stroke can add to it, so a second finger does no harm.
data Stroke { pointer: Int, pixel: Pixel, path: List<Point> }

pub type Attempt {
  // The curve that was first raced, before the answer had been seen.
  pub readonly entry: Curve?,
  pub readonly sketch: Sketch,
  is_racing: Bool = false,
  history: undo.History<Sketch> = undo.History<Sketch>.new(),
  stroke: Stroke? = none,
}
  claim if @is_racing { @entry is not none and @stroke is none }
  // A curve can't change while it races.
  claim every pub method {
    if old @is_racing { @drawing() == (old self).drawing() }
  }
  // Only the first race on a tower counts.
  claim every pub method {
    if old @entry is not none { @entry == old @entry }
  }
  claim every pub method except [start_race] { @entry == old @entry }

// Takes up a tower where it was left. A race that was under way is over, and Undo has no history.
pub fn Attempt.new(take sketch: Sketch, take entry: Curve?) -> Attempt {
  claim result.drawing() == sketch and result.entry == entry
  claim result.phase() != :racing and not result.can_undo() and not result.can_redo()

  Attempt { entry, sketch }
}

// The page shows the answer in any phase but the first.
pub fn Attempt.phase(self) -> Phase {
  claim (result == :sketching) == (@entry is none)
  claim (result == :racing) == @is_racing

  if @is_racing { return :racing }
  if @entry is none { :sketching } else { :reviewing }
}

// The sketch as it's shown, with any stroke that's under way.
pub fn Attempt.drawing(self) -> Sketch {
  if @stroke is some(it) { @sketch.with_stroke(it.path, it.pixel) } else { @sketch }
}

pub fn Attempt.is_pen_down(self) -> Bool { @stroke is not none }
pub fn Attempt.can_undo(self) -> Bool { not @is_racing and @history.can_undo() }
pub fn Attempt.can_redo(self) -> Bool { not @is_racing and @history.can_redo() }

pub fn Attempt.touch_down(edit self, pointer: Int, point: Point, pixel: Pixel) {
  if not @is_racing and @stroke is none { @stroke = Stroke { pointer, pixel, path: [point] } }
}

pub fn Attempt.move(edit self, pointer: Int, path: [Point]) {
  if edit @stroke is some(stroke) and stroke.pointer == pointer { stroke.path.extend(path) }
}

pub fn Attempt.lift(edit self, pointer: Int) {
  if @stroke?.pointer == pointer { @finish_stroke() }
}

// The browser cancels a touch that it takes for a resting palm, so that leaves no mark.
pub fn Attempt.cancel(edit self, pointer: Int) {
  if @stroke?.pointer == pointer { @stroke = none }
}

pub fn Attempt.finish_stroke(edit self) {
  claim @stroke is none and @sketch == (old self).drawing()

  finished = @drawing()
  @stroke = none
  @keep(finished)
}

pub fn Attempt.redraw(edit self, take changed: Sketch) {
  claim old @is_racing or @drawing() == changed

  @finish_stroke()
  if not @is_racing { @keep(changed) }
}

fn Attempt.keep(edit self, take changed: Sketch) {
  if changed != @sketch { @history.record(replace(edit @sketch, changed)) }
}

pub fn Attempt.undo_change(edit self) {
  @finish_stroke()
  if @can_undo() { @history.undo(edit @sketch) }
}

pub fn Attempt.redo_change(edit self) {
  @finish_stroke()
  if @can_redo() { @history.redo(edit @sketch) }
}

// `earlier` is the curve of any race that has been started on this tower, as in another window.
pub fn Attempt.start_race(edit self, earlier: Curve?) {
  claim @is_racing == (old @is_racing or not (old self).drawing().is_blank())
  claim @is_racing or @entry == old @entry

  // The curve that counts is the one that was showing as the first race began.
  claim if @is_racing and old @entry is none {
    @entry == if earlier is none { some((old self).drawing().curve()) } else { earlier }
  }

  @finish_stroke()
  if @sketch.is_blank() { return }
  if @entry is none { @entry = earlier else @sketch.curve() }
  @is_racing = true
}

pub fn Attempt.end_race(edit self) { @is_racing = false }
