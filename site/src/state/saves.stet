// Reads and saves each thing that this browser keeps: sketches, races, each round's last tower, the
// draft and the unit. keys.stet says where they go, and store.stet gets them there.
import json
import ../rules/curve { Curve }
import ../rules/design { Design }
import ../rules/link
import ../rules/place { Puzzle }
import ../rules/rounds { Round, TowerNumber }
import ../rules/same_tower
import ../rules/sketch { Sketch }
import ../rules/units { Unit }
import ./keys
import ./saved_stars
import ./start_over
import ./store

pub live has_failed = store.has_unsaved or saved_stars.has_unsaved

fn sketch_under(twin: Puzzle) -> Sketch? {
  json.try_decode<Sketch>(try store.text_at(keys.sketch(twin)))
}

fn race_under(twin: Puzzle) -> Curve? { json.try_decode<Curve>(try store.text_at(keys.race(twin))) }

fn is_raced(twin: Puzzle) -> Bool { race_under(twin) is not none }

fn is_sketched(twin: Puzzle) -> Bool { sketch_under(twin) is some(it) and not it.is_blank() }

fn keeper_of(puzzle: Puzzle) -> Puzzle { same_tower.keeper_of(puzzle, is_raced, is_sketched) }

pub fn sketch_of(puzzle: Puzzle) -> Sketch? { sketch_under(keeper_of(puzzle)) }
pub fn first_race(puzzle: Puzzle) -> Curve? { race_under(keeper_of(puzzle)) }

pub fn raced_numbers(round: Round) -> List<TowerNumber> {
  rounds.tower_numbers().filter(it => is_raced(:dealt(round, it)))
}

pub fn last_tower(round: Round) -> TowerNumber? {
  TowerNumber.of(try store.text_at(keys.last_tower(round))?.to_int())
}

// The draft is kept as its link's query, so it's held to the same limits when it's read.
pub fn draft() -> Design {
  saved = link.design_in(store.text_at(keys.draft) else "") catch _ { none }
  saved else design.barrel()
}

pub fn unit() -> Unit {
  Unit.from_name(store.text_at(keys.unit) else "") else :liters
}

pub fn keep_unit(chosen: Unit) { save(keys.unit, chosen.name) }

pub fn keep_draft(plan: Design) { save(keys.draft, link.query_of(plan)) }

// Any other number's sketch is replaced too, or it would take this one's place after a Clear.
pub fn keep_sketch(puzzle: Puzzle, drawn: Sketch) {
  keeper = keeper_of(puzzle)
  for twin in same_tower.twins_of(puzzle) {
    if twin == keeper or is_sketched(twin) { save(keys.sketch(twin), json.encode(drawn)) }
  }
}

pub fn keep_last_tower(round: Round, number: TowerNumber) {
  save(keys.last_tower(round), "{number}")
}

pub fn keep_if_first(puzzle: Puzzle, raced: Curve, real: Curve) {
  if first_race(puzzle) is none { keep_race(puzzle, raced, real) }
}

fn keep_race(puzzle: Puzzle, raced: Curve, real: Curve) {
  saved_stars.record(puzzle, raced, real)
  save(keys.race(keeper_of(puzzle)), json.encode(raced))
}

// Whatever failed earlier is tried again too, unless it's work from before a Start over.
fn save(key: Str, text: Str) {
  store.hold(key, text)
  start_over.check_count()
  store.write_held()
  saved_stars.write_unsaved()
}
