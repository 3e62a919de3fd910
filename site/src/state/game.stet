// Which place is showing. The address says the same, so that a link shares the tower.
import router
import ../rules/attempt { Attempt }
import ../rules/curve
import ../rules/design
import ../rules/place { Place, Puzzle, place_in, round_in }
import ../rules/rounds { Round, TowerNumber }
import ../rules/sketch { Sketch }
import ../rules/tower_choice { new_towers }
import ./pad
import ./race
import ./saves
import ./tip
import ./workshop

pub var here = place_in(query()) else place_for(round_in(query()))
pub var attempt = saved_attempt(@here)

pub live puzzle: Puzzle? = if @here is :playing(it) { it } else { none }
pub live round: Round? = if @puzzle is some(:dealt(it, _)) { it } else { none }

// Where no tower is being played, nothing shows these.
pub live real = (@puzzle else :made(design.barrel())).tower()
pub live answer = curve.traced_by(@real)

fn query() -> Text { router.url.cut('#').0.cut('?').1 else "" }

fn place_for(round: Round) -> Place {
  :playing(:dealt(round, saves.last_tower(round) else pick_tower(round, none)))
}

fn pick_tower(round: Round, leaving: TowerNumber?) -> TowerNumber {
  choices = new_towers(round, saves.raced_numbers(round), leaving)
  choices[Random.below(choices.size)]
}

fn saved_attempt(at: Place) -> Attempt {
  :playing(played) = at else return Attempt(Sketch(), none)
  Attempt(saves.sketch_of(played) else Sketch(), saves.first_race(played))
}

pub fn update(make_change: fn(edit Attempt)) {
  played = @puzzle else return
  (sketch, entry) = (@attempt.sketch, @attempt.entry)
  make_change(edit @attempt)

  // An Attempt's claims cover its methods, and this covers putting back an old copy of it.
  if entry is not none and @attempt.entry != entry { panic("only the first race counts") }

  // A sketch is saved only when it changes, since another window may have saved a later one.
  if @attempt.sketch != sketch { saves.keep_sketch(played, @attempt.sketch) }
}

// An Href that's written in quotes would escape a design's commas and colons.
fn link_to(to: Place) -> Href? { safe_href("?{try to.query()}") }

task keep_address {
  restart on @here

  if link_to(@here) is some(address) { router.replace(address) }
  keep_last_tower()
}

fn keep_last_tower() {
  if @puzzle is some(:dealt(round, number)) { saves.keep_last_tower(round, number) }
}

task follow_back_and_forward {
  restart on router.url

  linked = place_in(query()) else return
  if linked != @here { open(linked) }
}

// Back can also bring out a page that the browser had frozen, and the work may have moved on since.
task follow_return {
  loop {
    await Window.wait_for(["pageshow"])
    open(@here)
  }
}

fn open(take to: Place) {
  pad.finish_stroke()

  // Another window may have opened some other tower of the round that's being left.
  keep_last_tower()
  @here = to
  load_attempt()
  if @here == :workshop { workshop.catch_up() }

  // A chart that's taken away never hears that the pointer has left it.
  if @puzzle is none { tip.put_away() }
}

// Shows what's saved for this place, and drops any stroke or race that's under way.
pub fn load_attempt() {
  @attempt = saved_attempt(@here)
  race.reset_clock()
}

// Opens a place in such a way that Back returns from it.
fn step_to(take to: Place) {
  open(to)
  if link_to(@here) is some(address) { router.step(address) }
}

pub fn go_to(next: Round) {
  if next != @round { switch_to(place_for(next)) }
}

pub fn go_to_workshop() {
  if @here != :workshop { switch_to(:workshop) }
}

// No tab leads back to a made tower or a bad link, so Back does.
fn switch_to(take to: Place) {
  if @here is :playing(:made(_)) | :bad_link(_) { step_to(to) } else { open(to) }
}

pub fn play_draft() { step_to(:playing(:made(workshop.plan))) }

// The workshop shows a design's answer, so this waits for the race.
pub fn reshape() {
  some(:made(plan)) = copy @puzzle else return
  if race.phase != :reviewing { return }
  step_to(:workshop)
  workshop.change(plan)
}

pub fn new_tower() {
  if @puzzle is some(:dealt(round, number)) {
    step_to(:playing(:dealt(round, pick_tower(round, number))))
  }
}
