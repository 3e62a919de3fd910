// The towers that New tower and Play again choose among. Numbers that deal one tower count as one.
import ./rounds { Round, TowerNumber, tower_numbers }
import ./same_tower { lowest_like }

pub fn new_towers(round: Round, raced: [TowerNumber], leaving: TowerNumber?) -> List<TowerNumber> {
  // There's always a choice, and it's never the tower that's being left.
  claim not result.is_empty()
  claim every choice in result { not is_left(round, choice, leaving) }

  // While any other tower hasn't been raced, no choice has been.
  claim every other in tower_numbers() {
    if not is_left(round, other, leaving) and not is_raced(round, other, raced) {
      every choice in result { not is_raced(round, choice, raced) }
    }
  }

  left = leaving.map(number => lowest_like(round, number))
  done = raced.map(number => lowest_like(round, number))
  others = tower_numbers().filter(number => lowest_like(round, number) != left)
  unraced = others.filter(number => not done.has(lowest_like(round, number)))
  if unraced.is_empty() { others } else { unraced }
}

spec fn is_left(round: Round, number: TowerNumber, leaving: TowerNumber?) -> Bool {
  leaving is some(left) and lowest_like(round, number) == lowest_like(round, left)
}

spec fn is_raced(round: Round, number: TowerNumber, raced: [TowerNumber]) -> Bool {
  any done in raced { lowest_like(round, number) == lowest_like(round, done) }
}
