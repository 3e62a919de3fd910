// Which round and tower are showing. The address says the same, so that a link shares the tower.
import router
import ../rules/attempt { Attempt }
import ../rules/curve
import ../rules/rounds { Round, TowerNumber }
import ./pad
import ./race

pub var round = linked_round()

// Each round keeps its tower, sketch and race while another one is showing.
var attempts = Round.all.map(round => first_attempt(round))

pub live attempt = @attempts[Int(@round)]
pub live number = @attempt.tower
pub live real = @round.tower(@number)
pub live answer = curve.traced_by(@real)

fn linked_round() -> Round {
  linked = router.query("round")?.to_int()
  Round.all.first_where(round => round.number() == linked) else :drums
}

fn linked_number() -> TowerNumber? { TowerNumber.of(try router.query("tower")?.to_int()) }

fn first_attempt(round: Round) -> Attempt {
  if round == linked_round() and linked_number() is some(number) { return Attempt(number) }
  Attempt(1 + Random.below(rounds.last_tower_number))
}

pub fn update(make_change: fn(edit Attempt)) { make_change(edit @attempts[Int(@round)]) }

task keep_address {
  restart on @round, @number

  router.replace("?round={@round.number()}&tower={@number}")
}

pub fn go_to(next: Round) {
  if next == @round { return }
  pad.finish_stroke()
  race.finish()
  @round = next
  race.reset_clock()
}

// Moving on by at least one place means that the same number never comes twice running.
pub fn new_tower() {
  race.finish()
  skipped = Random.below(rounds.last_tower_number - 1)
  next = 1 + (@number + skipped) % rounds.last_tower_number
  update(it => it.change_tower(next))
  race.reset_clock()
}
