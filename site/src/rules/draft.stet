// The design that's in the workshop, the drag that's changing it, and the way back.
import extra/undo
import ./design { Design }

data Drag { pointer: Int, before: Design }

pub type Draft {
  pub readonly plan: Design,
  history: undo.History<Design> = undo.History<Design>.new(),
  drag: Drag? = none,
}

pub fn Draft.new(take plan: Design) -> Draft { Draft { plan } }

pub fn Draft.is_held_by(self, pointer: Int) -> Bool { @drag?.pointer == pointer }
pub fn Draft.can_undo(self) -> Bool { @history.can_undo() or @has_moved() }
pub fn Draft.can_redo(self) -> Bool { @history.can_redo() and not @has_moved() }

fn Draft.has_moved(self) -> Bool { @drag is some(it) and it.before != @plan }

pub fn Draft.begin_drag(edit self, pointer: Int) {
  @end_drag()
  @drag = Drag { pointer, before: @plan }
}

// A whole drag is one change, and none if it ends where it began.
pub fn Draft.end_drag(edit self) {
  if @drag.take() is some(it) and it.before != @plan { @history.record(it.before) }
}

// Makes a change as part of the drag, or by itself if there's none.
pub fn Draft.slide(edit self, take changed: Design) {
  if @drag is none { @change(changed) } else { @plan = changed }
}

pub fn Draft.change(edit self, take changed: Design) {
  @end_drag()
  if changed != @plan { @history.record(replace(edit @plan, changed)) }
}

pub fn Draft.undo_change(edit self) {
  @end_drag()
  @history.undo(edit @plan)
}

pub fn Draft.redo_change(edit self) {
  @end_drag()
  @history.redo(edit @plan)
}
