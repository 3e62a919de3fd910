// The eight rounds, and the numbers of their towers.

pub table Round | title: Str {
  drums         | "Two drums"
  funnel        | "The funnel"
  waist         | "Neck or belly"
  oddball       | "Oddball"
  rush          | "Breakfast rush"
  busy          | "Busy bulges"
  hollow        | "Hollow heart"
  finale        | "The works"
}

pub fn Round.number(self) -> Int { Int(self) + 1 }

pub fn Round.next(self) -> Round? { Round.all.get(Int(self) + 1) }

expect Round.drums.next() == :funnel and Round.finale.next() is none

pub const last_tower_number = 999
pub type TowerNumber = Int where 1 <= it <= last_tower_number

pub fn tower_numbers() -> List<TowerNumber> {
  claim every number in 1..=999 { result.get(number - 1) == number }

  List.filled_by(last_tower_number, i => i + 1)
}
