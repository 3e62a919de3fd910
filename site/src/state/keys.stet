// The keys in the browser's storage. Each sketch and each race has one of its own, so saving it
// can't undo what another window has done to the rest.
import ../rules/place { Puzzle }
import ../rules/rounds { Round }

pub const bests = "progress"
pub const draft = "draft"
pub const unit = "unit"
pub const start_over_count = "restarts"

pub fn sketch(puzzle: Puzzle) -> Text { "sketch/{puzzle.name()}" }
pub fn race(puzzle: Puzzle) -> Text { "race/{puzzle.name()}" }
pub fn last_tower(round: Round) -> Text { "tower/{round.name}" }

// Whether Start over erases this key. Earlier versions saved the stars through a slot, which could
// leave a copy under "progress.unread", so it goes by how a key begins. The draft has no copies,
// and is only matched alike. That takes in keys that aren't this page's, as README.md warns.
pub fn is_work(key: Str) -> Bool {
  ["sketch/", "race/", bests, draft].any(start => key.starts_with(start))
}
