// Reads and saves each thing that this browser keeps: sketches, races, each round's last tower, the
// draft and the unit. keys.stet says where they go, and store.stet gets them there.
import browser
import json
import storage
import ../rules/curve { Curve }
import ../rules/design { Design }
import ../rules/link
import ../rules/place { Puzzle }
import ../rules/rounds { Round, TowerNumber }
import ../rules/same_tower
import ../rules/sketch { Sketch }
import ../rules/units { Unit }
import ./keys
import ./saved_stars
import ./store

pub live has_failed = store.has_unsaved or saved_stars.has_unsaved

fn sketch_under(twin: Puzzle) -> Sketch? {
  json.try_decode<Sketch>(try store.text_at(keys.sketch(twin)))
}

fn race_under(twin: Puzzle) -> Curve? { json.try_decode<Curve>(try store.text_at(keys.race(twin))) }

fn is_raced(twin: Puzzle) -> Bool { race_under(twin) is not none }

fn is_sketched(twin: Puzzle) -> Bool { sketch_under(twin) is some(it) and not it.is_blank() }

fn keeper_of(puzzle: Puzzle) -> Puzzle { same_tower.keeper_of(puzzle, is_raced, is_sketched) }

pub fn sketch_of(puzzle: Puzzle) -> Sketch? { sketch_under(keeper_of(puzzle)) }
pub fn first_race(puzzle: Puzzle) -> Curve? { race_under(keeper_of(puzzle)) }

pub fn raced_numbers(round: Round) -> List<TowerNumber> {
  rounds.tower_numbers().filter(it => is_raced(:dealt(round, it)))
}

pub fn last_tower(round: Round) -> TowerNumber? {
  TowerNumber.of(try store.text_at(keys.last_tower(round))?.to_int())
}

// The draft is kept as its link's query, so it's held to the same limits when it's read.
pub fn draft() -> Design {
  saved = link.design_in(store.text_at(keys.draft) else "") catch _ { none }
  saved else design.barrel()
}

pub fn unit() -> Unit {
  Unit.from_name(store.text_at(keys.unit) else "") else :liters
}

pub fn keep_unit(chosen: Unit) { save(keys.unit, chosen.name) }

pub fn keep_draft(plan: Design) { save(keys.draft, link.query_of(plan)) }

// Any other number's sketch is replaced too, or it would take this one's place after a Clear.
pub fn keep_sketch(puzzle: Puzzle, drawn: Sketch) {
  keeper = keeper_of(puzzle)
  for twin in same_tower.twins_of(puzzle) {
    if twin == keeper or is_sketched(twin) { save(keys.sketch(twin), json.encode(drawn)) }
  }
}

pub fn keep_last_tower(round: Round, number: TowerNumber) {
  save(keys.last_tower(round), "{number}")
}

pub fn keep_if_first(puzzle: Puzzle, raced: Curve, real: Curve) {
  if first_race(puzzle) is none { keep_race(puzzle, raced, real) }
}

fn keep_race(puzzle: Puzzle, raced: Curve, real: Curve) {
  saved_stars.record(puzzle, raced, real)
  save(keys.race(keeper_of(puzzle)), json.encode(raced))
}

// Whatever failed earlier is tried again too.
fn save(key: Str, text: Str) {
  store.hold(key, text)
  if is_behind() { start_afresh() }
  store.write_held()
  saved_stars.write_unsaved()
}

// One window's changes to the storage reach the others well within this time.
const crossing_time = 1s

live restarts =
  storage.slot(keys.start_over_count, 0, on.outside_change: if is_behind() { start_afresh() })

// This goes up whenever this window learns of a Start over, and then it drops what it's showing.
pub var restart_count = 0

// The other windows learn of one from a count in the storage, or if there's no room for that, from
// a message. A page that misses a message while it's behind Back is loaded afresh.
var known_restarts = stored_restarts()
var channel: BroadcastChannel? = BroadcastChannel("restarts") catch _ { none }

// Removing a key works even when the browser's storage is full.
pub fn forget_all_work() {
  for key in work_keys() { _ = Storage.set(:local, key, none) }
  is_counted = Storage.set(:local, keys.start_over_count, "{stored_restarts() +% 1}")
  if not is_counted and @channel is some(it) { it.post_message(none) }
  wait_for_erasing.stop()
  start_afresh()
}

fn work_keys() -> List<Text> { Storage.keys(:local).filter(key => keys.is_work(key)) }

fn stored_restarts() -> Int { Storage.get(:local, keys.start_over_count)?.to_int() else 0 }

// Whether the work that this window holds is from before a Start over.
fn is_behind() -> Bool { stored_restarts() != @known_restarts }

fn start_afresh() {
  @restart_count += 1

  // The window that started over can't have erased a save that was still on its way.
  for key in store.take_recent_writes(crossing_time) {
    if keys.is_work(key) { _ = Storage.set(:local, key, none) }
  }

  // The unit outlasts a Start over, which may well have made room for it.
  store.drop_held_except(keys.unit)
  store.write_held()
  saved_stars.drop_unsaved()
}

// A window stays behind until the end of the event in which it finds out, which may save again.
task catch_up {
  restart on @restart_count

  @known_restarts = stored_restarts()
}

task follow_messages {
  // A browser that blocks the storage may refuse the channel too.
  opened = @channel else return
  loop {
    _ = await opened.next_message()
    start_afresh()
    if not work_keys().is_empty() { wait_for_erasing() }
  }
}

// A message can overtake the erasing that it tells of, and then old work has just been read again.
action wait_for_erasing() {
  skip if running

  while not work_keys().is_empty() { await Window.wait_for(["storage"]) }
  start_afresh()
}
