// The eight rounds, and the numbers of their towers.
import ./dealt

pub table Round | title: Str {
  drums         | "Two drums"
  funnel        | "The funnel"
  waist         | "Neck or belly"
  oddball       | "Oddball"
  rush          | "Breakfast rush"
  busy          | "Busy bulges"
  hollow        | "Hollow heart"
  finale        | "The works"
}

pub fn Round.number(self) -> Int { Int(self) + 1 }

pub fn Round.next(self) -> Round? { Round.all.get(Int(self) + 1) }

pub const last_tower_number = 999
pub type TowerNumber = Int where 1 <= it <= last_tower_number

// Only a barrel is plain enough to come up twice. This is worked out as the page is built.
const lowest_rush_numbers = lowest_numbers(:rush)

fn lowest_numbers(round: Round) -> List<TowerNumber> {
  towers = tower_numbers().map(number => dealt.tower_of(round, number))
  towers.map(it => 1 + (towers.find(it) else panic("it's in the list")))
}

// Several numbers may give one tower, and the lowest of them stands for it.
pub fn Round.lowest_like(self, number: TowerNumber) -> TowerNumber {
  if self == :rush { lowest_rush_numbers[number - 1] } else { number }
}

// The towers to choose a new one from. Once all the others have been raced, any of them will do.
pub fn Round.new_towers(self, raced: [TowerNumber], leaving: TowerNumber?) -> List<TowerNumber> {
  claim not result.is_empty()
  claim if leaving is some(left) {
    every choice in result { @lowest_like(choice) != @lowest_like(left) }
  }

  claim every number in tower_numbers() {
    if (leaving is none or leaving is some(left) and @lowest_like(number) != @lowest_like(left))
        and (every done in raced { @lowest_like(done) != @lowest_like(number) }) {
      every choice in result {
        every done in raced { @lowest_like(done) != @lowest_like(choice) }
      }
    }
  }

  left = leaving.map(number => @lowest_like(number))
  done = raced.map(number => @lowest_like(number))
  others = tower_numbers().filter(number => @lowest_like(number) != left)
  prove others.has(1) or others.has(2)
  unraced = others.filter(number => not done.has(@lowest_like(number)))
  if unraced.is_empty() { others } else { unraced }
}

pub fn tower_numbers() -> List<TowerNumber> {
  claim every number in 1..=999 { result.get(number - 1) == number }

  List.filled_by(last_tower_number, i => i + 1)
}
