// Decides which puzzles are the same tower. Such twins share one sketch and one first race. Several
// of a round's numbers may deal one tower, and curves make no difference to an upright wall.
import ./dealt
import ./place { Puzzle }
import ./rounds { Round, TowerNumber, tower_numbers }

// The puzzles that this tower's work may be saved under, from the lowest number up.
pub fn twins_of(puzzle: Puzzle) -> List<Puzzle> {
  match puzzle {
    :dealt(round, number) => tower_numbers()
      .filter(other => lowest_like(round, other) == lowest_like(round, number))
      .map(other => Puzzle.dealt(round, other))
    :made(plan) if plan.is_upright() => [:made(plan.curved(false))]
    :made(_) => [puzzle]
  }
}

// The twin whose work is the tower's. Several may have some, since the page once kept each number's
// work apart.
pub fn keeper_of(
  puzzle: Puzzle,
  is_raced: fn(Puzzle) -> Bool,
  is_sketched: fn(Puzzle) -> Bool,
) -> Puzzle {
  twins = twins_of(puzzle)
  twins.first_where(is_raced) else twins.first_where(is_sketched) else twins[0]
}

// Of the numbers that deal one tower, the lowest stands for it.
pub fn lowest_like(round: Round, number: TowerNumber) -> TowerNumber {
  if round == barrel_round { lowest_barrel_numbers[number - 1] } else { number }
}

// Only a barrel is plain enough to be dealt twice, as same_tower.tests checks for every number.
// Finding twins takes seconds, so it's done for that round alone, as the page is built.
const barrel_round = Round.rush
const lowest_barrel_numbers = lowest_numbers(barrel_round)

fn lowest_numbers(round: Round) -> List<TowerNumber> {
  towers = tower_numbers().map(number => dealt.tower_of(round, number))
  towers.map(it => 1 + (towers.find(it) else panic("it's in the list")))
}
