// Which round and tower are showing. The address says the same, so that a link shares the tower.
import router
import widgets/dialog
import ../rules/attempt { Attempt }
import ../rules/curve
import ../rules/rounds { Round, TowerNumber }
import ../rules/sketch { Sketch }
import ./pad
import ./race
import ./saves

pub var round = linked_round()
pub var number = linked_number() else tower_for(@round)
pub var attempt = saved_attempt(@round, @number)

pub live real = @round.tower(@number)
pub live answer = curve.traced_by(@real)

fn linked_round() -> Round {
  linked = router.query("round")?.to_int()
  Round.all.first_where(round => round.number() == linked) else :drums
}

fn linked_number() -> TowerNumber? { TowerNumber.of(try router.query("tower")?.to_int()) }

fn tower_for(round: Round) -> TowerNumber { saves.last_tower(round) else pick_tower(round, none) }

fn pick_tower(round: Round, leaving: TowerNumber?) -> TowerNumber {
  raced = rounds.tower_numbers().filter(number => saves.first_race(round, number) is not none)
  choices = rounds.new_towers(raced, leaving)
  choices[Random.below(choices.size)]
}

fn saved_attempt(round: Round, number: TowerNumber) -> Attempt {
  Attempt(saves.sketch_of(round, number) else Sketch(), saves.first_race(round, number))
}

pub fn update(make_change: fn(edit Attempt)) {
  (sketch, entry) = (@attempt.sketch, @attempt.entry)
  make_change(edit @attempt)

  // An Attempt's claims cover its methods, and this covers putting back an old copy of it.
  if entry is not none and @attempt.entry != entry { panic("only the first race counts") }

  // A sketch is saved only when it changes, since another window may have saved a later one.
  if @attempt.sketch != sketch { saves.keep_sketch(@round, @number, @attempt.sketch) }
}

fn link_to(round: Round, number: TowerNumber) -> Href { "?round={round.number()}&tower={number}" }

task keep_address {
  restart on @round, @number

  router.replace(link_to(@round, @number))
  saves.keep_last_tower(@round, @number)
}

task follow_back_and_forward {
  restart on router.url

  linked = (linked_round(), linked_number() else return)
  if linked != (@round, @number) { open(linked.0, linked.1) }
}

// Back can also bring out a page that the browser had frozen, and the work may have moved on since.
task follow_return {
  loop {
    await Window.wait_for(["pageshow"])
    open(@round, @number)
  }
}

fn open(round: Round, number: TowerNumber) {
  pad.finish_stroke()

  // Another window may have opened some other tower of the round that's being left.
  saves.keep_last_tower(@round, @number)
  @round = round
  @number = number
  @attempt = saved_attempt(round, number)
  race.reset_clock()
}

pub fn go_to(next: Round) {
  if next != @round { open(next, tower_for(next)) }
}

pub fn new_tower() {
  open(@round, pick_tower(@round, @number))
  router.step(link_to(@round, @number))
}

pub action start_over() {
  skip if running

  detail = "This forgets every sketch, race and star in this browser. It can't be undone."
  if await dialog.confirm(
    "Start over?",
    detail: detail,
    accept: "Forget it all",
    is_destructive: true,
  ) {
    saves.forget_all_work()
  }
}

// This sets the clock as the page loads. After a Start over, it has every window drop what it's
// showing, even a stroke or a race that's under way.
task follow_restarts {
  restart on saves.restart_count

  @attempt = saved_attempt(@round, @number)
  race.reset_clock()
}
