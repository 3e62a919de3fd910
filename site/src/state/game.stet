// Which round and tower are showing.
import ../rules/morning { Second }
import ../rules/rounds { Round, TowerNumber }

pub var round = Round.drums
var numbers = Round.all.map(_ => random_number())

pub live number = @numbers[Int(@round)]
pub live real = @round.tower(@number)

pub var time: Second = 0

fn random_number() -> TowerNumber { 1 + Random.below(rounds.last_tower_number) }

pub fn go_to(next: Round) { @round = next }
