// The workshop's draft, which is saved at each change.
import ../rules/design { Design }
import ../rules/draft { Draft }
import ./saves

var work = Draft(saves.draft())

pub live plan = @work.plan
pub live can_undo = @work.can_undo()
pub live can_redo = @work.can_redo()

fn update(make_change: fn(edit Draft)) {
  before = copy @work.plan
  make_change(edit @work)
  if @work.plan != before { saves.keep_draft(@work.plan) }
}

pub fn is_held_by(pointer: Int) -> Bool { @work.is_held_by(pointer) }
pub fn begin_drag(pointer: Int) { update(it => it.begin_drag(pointer)) }
pub fn end_drag() { update(it => it.end_drag()) }
pub fn slide(changed: Design) { update(it => it.slide(changed)) }
pub fn change(changed: Design) { update(it => it.change(changed)) }
pub fn undo_change() { update(it => it.undo_change()) }
pub fn redo_change() { update(it => it.redo_change()) }

pub fn lift(pointer: Int) {
  if is_held_by(pointer) { end_drag() }
}

// Takes up any draft that another window has saved since. Undo's history doesn't lead to that one.
pub fn catch_up() {
  end_drag()
  saved = saves.draft()
  if saved != @work.plan { @work = Draft(saved) }
}

// Shows the saved draft, and drops Undo's history and any drag that's under way.
pub fn load_draft() { @work = Draft(saves.draft()) }
