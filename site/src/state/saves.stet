// What this browser keeps. Each sketch and each race has a key of its own, so saving one can't undo
// what another window has done to the rest.
import json
import storage
import ../rules/curve { Curve }
import ../rules/design { Design }
import ../rules/link
import ../rules/place { Puzzle }
import ../rules/progress { Progress }
import ../rules/rounds { Round, TowerNumber }
import ../rules/sketch { Sketch }
import ../rules/units { Unit }

const bests_key = "progress"
const draft_key = "draft"
const unit_key = "unit"

// A text that the browser wouldn't take, and the one that it was to replace.
data Unsaved { text: Text, replaces: Text? }

var unsaved = Map<Text, Unsaved>()

live slot = storage.slot(bests_key, Progress {}, shows_notice: false)
pub live bests = @slot.value

pub live has_failed = @slot.has_failed or not @unsaved.is_empty()

// This changes at each Start over, which is how the other windows hear of it.
live restarts = storage.slot("restarts", 0, shows_notice: false, on.outside_change: drop_unsaved())
pub live restart_count = @restarts.value

fn sketch_key(puzzle: Puzzle) -> Text { "sketch/{puzzle.key()}" }
fn race_key(puzzle: Puzzle) -> Text { "race/{puzzle.key()}" }
fn tower_key(round: Round) -> Text { "tower/{round.name}" }

fn sketch_under(twin: Puzzle) -> Sketch? { json.try_decode<Sketch>(try text_at(sketch_key(twin))) }

fn race_under(twin: Puzzle) -> Curve? { json.try_decode<Curve>(try text_at(race_key(twin))) }

fn is_sketched(twin: Puzzle) -> Bool { sketch_under(twin) is some(it) and not it.is_blank() }

// Work may have been saved under any of a tower's numbers. This is the one whose work is the
// tower's.
fn keeper_of(puzzle: Puzzle) -> Puzzle {
  twins = puzzle.twins()
  twins.first_where(it => race_under(it) is not none)
    else twins.first_where(is_sketched)
    else twins[0]
}

pub fn sketch_of(puzzle: Puzzle) -> Sketch? { sketch_under(keeper_of(puzzle)) }
pub fn first_race(puzzle: Puzzle) -> Curve? { race_under(keeper_of(puzzle)) }

pub fn raced_numbers(round: Round) -> List<TowerNumber> {
  rounds.tower_numbers().filter(it => race_under(:dealt(round, it)) is not none)
}

pub fn last_tower(round: Round) -> TowerNumber? {
  TowerNumber.of(try text_at(tower_key(round))?.to_int())
}

// The draft is kept as its link's query, so it's held to the same limits when it's read.
pub fn draft() -> Design {
  saved = link.design_in(text_at(draft_key) else "") catch _ { none }
  saved else design.barrel()
}

pub fn unit() -> Unit { Unit.from_name(text_at(unit_key) else "") else :liters }

pub fn keep_unit(chosen: Unit) { save(unit_key, chosen.name) }

pub fn keep_draft(plan: Design) { save(draft_key, link.query_of(plan)) }

// Any other number's sketch is replaced too, or it would take this one's place after a Clear.
pub fn keep_sketch(puzzle: Puzzle, drawn: Sketch) {
  keeper = keeper_of(puzzle)
  for twin in puzzle.twins() {
    if twin == keeper or is_sketched(twin) { save(sketch_key(twin), json.encode(drawn)) }
  }
}

pub fn keep_last_tower(round: Round, number: TowerNumber) { save(tower_key(round), "{number}") }

pub fn keep_if_first(puzzle: Puzzle, raced: Curve, real: Curve) {
  if first_race(puzzle) is none { keep_race(puzzle, raced, real) }
}

fn keep_race(puzzle: Puzzle, raced: Curve, real: Curve) {
  save(race_key(keeper_of(puzzle)), json.encode(raced))
  @slot.change(it => it.record(puzzle, raced, real))
}

// Removing a key works even when the browser's storage is full.
pub fn forget_all_work() {
  for key in Storage.keys(:local) {
    if ["sketch/", "race/", bests_key, draft_key].any(start => key.starts_with(start)) {
      _ = Storage.set(:local, key, none)
    }
  }

  @slot.set(Progress {})
  @restarts.change(count => count = count +% 1)
  drop_unsaved_work()
}

fn text_at(key: Str) -> Text? {
  if @unsaved.get(key) is some(waiting) { waiting.text } else { Storage.get(:local, key) }
}

fn save(key: Str, text: Str) {
  @unsaved[key] = Unsaved { text, replaces: Storage.get(:local, key) }
  write_unsaved()
  if @slot.has_failed { @slot.set(stored_bests().merged_with(@bests)) }
}

// Whatever failed earlier is tried again too, unless another window has saved over it since.
fn write_unsaved() {
  for key, waiting in replace(edit @unsaved, Map()) {
    if Storage.get(:local, key) != waiting.replaces { continue }
    if not Storage.set(:local, key, waiting.text) { @unsaved[key] = waiting }
  }
}

fn drop_unsaved() {
  drop_unsaved_work()
  if @slot.has_failed { @slot.set(stored_bests()) }
}

// The unit outlasts a Start over, which may well have made room for it.
fn drop_unsaved_work() {
  @unsaved.retain((key, _) => key == unit_key)
  write_unsaved()
}

// A slot that has failed to save stops following the other windows.
fn stored_bests() -> Progress {
  text = Storage.get(:local, bests_key) else return Progress {}
  json.try_decode<Progress>(text) else Progress {}
}
