type Hour = Int where 1 <= it <= 3
type Move = tap(Hour, u8) | clear | undo | redo | start_race | end_race | reopen

test "an attempt agrees with a plain list of sketches" (moves: List<Move>) {
  var attempt = Attempt(Sketch(), none)
  var versions = [Sketch()].list(), shown = 0, raced = List<Curve>(), is_racing = false
  for move in moves {
    var wanted = copy versions[shown]
    match move {
      :tap(hour, height) => {
        attempt.touch_down(1, Point { time: hour * 3600, level: Int(height) * 40 }, 32)
        attempt.lift(1)
        wanted.place(hour * 12, Int(height) * 40)
      }
      :clear => {
        attempt.redraw(Sketch())
        wanted = Sketch()
      }
      :undo => attempt.undo_change()
      :redo => attempt.redo_change()
      :start_race => attempt.start_race(none)
      :end_race => attempt.end_race()
      :reopen => attempt = Attempt(attempt.sketch, attempt.entry)
    }

    match move {
      :reopen => {
        versions = [wanted]
        shown = 0
        is_racing = false
      }
      :end_race => is_racing = false
      _ if is_racing => {}
      :start_race => if not wanted.is_blank() {
        raced.push(wanted.curve())
        is_racing = true
      }
      :undo => shown = max(shown - 1, 0)
      :redo => shown = min(shown + 1, versions.size - 1)
      else => if wanted != versions[shown] {
        shown += 1
        versions.truncate(shown)
        versions.push(wanted)
      }
    }

    expect attempt.drawing() == versions[shown] and attempt.entry == raced.first()
    expect (attempt.phase() == :racing) == is_racing
    expect attempt.can_undo() == (not is_racing and shown > 0)
    expect attempt.can_redo() == (not is_racing and shown < versions.size - 1)
  }
}
