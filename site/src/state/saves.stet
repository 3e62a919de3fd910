// What this browser keeps. Each sketch and each race has a key of its own, so saving one can't undo
// what another window has done to the rest.
import browser
import json
import storage
import ../rules/curve { Curve }
import ../rules/design { Design }
import ../rules/link
import ../rules/place { Puzzle }
import ../rules/progress { Progress }
import ../rules/rounds { Round, TowerNumber }
import ../rules/same_tower
import ../rules/sketch { Sketch }
import ../rules/units { Unit }

const bests_key = "progress"
const draft_key = "draft"
const unit_key = "unit"
const restarts_key = "restarts"

// A text that the browser wouldn't take, and the one that it was to replace.
data Unsaved { text: Text, replaces: Text? }

// One window's changes to the storage reach the others well within this time.
const crossing_time = 1s

data Written { text: Text, at: Moment }

var written = Map<Text, Written>()
var unsaved = Map<Text, Unsaved>()
var unsaved_bests = Progress {}

// The slots only listen, since one that has failed to save stops following the other windows.
live saved_bests = storage.slot(bests_key, Progress {})
live restarts = storage.slot(restarts_key, 0, on.outside_change: if is_behind() { start_afresh() })

pub live bests = @saved_bests.value.merged_with(@unsaved_bests)
pub live has_failed = @unsaved_bests != Progress {} or not @unsaved.is_empty()

// This goes up whenever this window learns of a Start over, and then it drops what it's showing.
pub var restart_count = 0

// The other windows learn of one from a count in the storage, or if there's no room for that, from
// a message. A page that misses a message while it's behind Back is loaded afresh.
var known_restarts = stored_restarts()
var channel: BroadcastChannel? = BroadcastChannel(restarts_key) catch _ { none }

fn sketch_key(puzzle: Puzzle) -> Text { "sketch/{puzzle.name()}" }
fn race_key(puzzle: Puzzle) -> Text { "race/{puzzle.name()}" }
fn tower_key(round: Round) -> Text { "tower/{round.name}" }

fn sketch_under(twin: Puzzle) -> Sketch? { json.try_decode<Sketch>(try text_at(sketch_key(twin))) }

fn race_under(twin: Puzzle) -> Curve? { json.try_decode<Curve>(try text_at(race_key(twin))) }

fn is_raced(twin: Puzzle) -> Bool { race_under(twin) is not none }

fn is_sketched(twin: Puzzle) -> Bool { sketch_under(twin) is some(it) and not it.is_blank() }

fn keeper_of(puzzle: Puzzle) -> Puzzle { same_tower.keeper_of(puzzle, is_raced, is_sketched) }

pub fn sketch_of(puzzle: Puzzle) -> Sketch? { sketch_under(keeper_of(puzzle)) }
pub fn first_race(puzzle: Puzzle) -> Curve? { race_under(keeper_of(puzzle)) }

pub fn raced_numbers(round: Round) -> List<TowerNumber> {
  rounds.tower_numbers().filter(it => is_raced(:dealt(round, it)))
}

pub fn last_tower(round: Round) -> TowerNumber? {
  TowerNumber.of(try text_at(tower_key(round))?.to_int())
}

// The draft is kept as its link's query, so it's held to the same limits when it's read.
pub fn draft() -> Design {
  saved = link.design_in(text_at(draft_key) else "") catch _ { none }
  saved else design.barrel()
}

pub fn unit() -> Unit { Unit.from_name(text_at(unit_key) else "") else :liters }

pub fn keep_unit(chosen: Unit) { save(unit_key, chosen.name) }

pub fn keep_draft(plan: Design) { save(draft_key, link.query_of(plan)) }

// Any other number's sketch is replaced too, or it would take this one's place after a Clear.
pub fn keep_sketch(puzzle: Puzzle, drawn: Sketch) {
  keeper = keeper_of(puzzle)
  for twin in same_tower.twins_of(puzzle) {
    if twin == keeper or is_sketched(twin) { save(sketch_key(twin), json.encode(drawn)) }
  }
}

pub fn keep_last_tower(round: Round, number: TowerNumber) { save(tower_key(round), "{number}") }

pub fn keep_if_first(puzzle: Puzzle, raced: Curve, real: Curve) {
  if first_race(puzzle) is none { keep_race(puzzle, raced, real) }
}

fn keep_race(puzzle: Puzzle, raced: Curve, real: Curve) {
  @unsaved_bests.record(puzzle, raced, real)
  save(race_key(keeper_of(puzzle)), json.encode(raced))
}

fn text_at(key: Str) -> Text? {
  if @unsaved.get(key) is some(waiting) { waiting.text } else { Storage.get(:local, key) }
}

fn save(key: Str, text: Str) {
  @unsaved[key] = Unsaved { text, replaces: Storage.get(:local, key) }
  if is_behind() { start_afresh() } else { write_unsaved() }
}

// Whatever failed earlier is tried again too, unless another window has saved over it since.
fn write_unsaved() {
  for key, waiting in replace(edit @unsaved, Map()) {
    if Storage.get(:local, key) != waiting.replaces { continue }
    if not write(key, waiting.text) { @unsaved[key] = waiting }
  }

  @saved_bests.read_again()
  if @unsaved_bests != Progress {} and write(bests_key, json.encode(@bests)) {
    @unsaved_bests = Progress {}
    @saved_bests.read_again()
  }
}

fn write(key: Str, text: Str) -> Bool {
  @written[key] = Written { text, at: Clock.now() }
  Storage.set(:local, key, text)
}

// Removing a key works even when the browser's storage is full.
pub fn forget_all_work() {
  for key in work_keys() { _ = Storage.set(:local, key, none) }
  is_counted = Storage.set(:local, restarts_key, "{stored_restarts() +% 1}")
  if not is_counted and @channel is some(it) { it.post_message(none) }
  wait_for_erasing.stop()
  start_afresh()
}

fn is_work(key: Str) -> Bool {
  ["sketch/", "race/", bests_key, draft_key].any(start => key.starts_with(start))
}

fn work_keys() -> List<Text> { Storage.keys(:local).filter(key => is_work(key)) }

fn stored_restarts() -> Int { Storage.get(:local, restarts_key)?.to_int() else 0 }

// Whether the work that this window holds is from before a Start over.
fn is_behind() -> Bool { stored_restarts() != @known_restarts }

fn start_afresh() {
  @restart_count += 1

  // The window that started over can't have erased a save that was still on its way.
  for key, last in replace(edit @written, Map()) {
    has_crossed = Clock.now() - last.at < crossing_time and Storage.get(:local, key) == last.text
    if has_crossed and is_work(key) { _ = Storage.set(:local, key, none) }
  }

  // The unit outlasts a Start over, which may well have made room for it.
  @unsaved.retain((key, _) => key == unit_key)
  @unsaved_bests = Progress {}
  write_unsaved()
}

// A window stays behind until the end of the event in which it finds out, which may save again.
task catch_up {
  restart on @restart_count

  @known_restarts = stored_restarts()
}

task follow_messages {
  // A browser that blocks the storage may refuse the channel too.
  opened = @channel else return
  loop {
    _ = await opened.next_message()
    start_afresh()
    if not work_keys().is_empty() { wait_for_erasing() }
  }
}

// A message can overtake the erasing that it tells of, and then old work has just been read again.
action wait_for_erasing() {
  skip if running

  while not work_keys().is_empty() { await Window.wait_for(["storage"]) }
  start_afresh()
}
