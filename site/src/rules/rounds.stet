// Each round has a family of towers, and a number picks one of them.
import random { Rng }
import ./blueprint { Blueprint, WallPoint }
import ./curve
import ./morning { Second }
import ./score
import ./sketch { Sketch }
import ./tower { Shaft, Tower }

pub table Round | title: Str {
  drums         | "Two drums"
  funnel        | "The funnel"
  waist         | "Neck or belly"
  oddball       | "Oddball"
  rush          | "Breakfast rush"
  busy          | "Busy bulges"
  hollow        | "Hollow heart"
  finale        | "The works"
}

pub fn Round.number(self) -> Int { Int(self) + 1 }

pub fn Round.next(self) -> Round? { Round.all.get(Int(self) + 1) }

pub const last_tower_number = 999
pub type TowerNumber = Int where 1 <= it <= last_tower_number

// Only a barrel is plain enough to come up twice. This is worked out as the page is built.
const lowest_rush_numbers = lowest_numbers(:rush)

fn lowest_numbers(round: Round) -> List<TowerNumber> {
  towers = tower_numbers().map(number => round.tower(number))
  towers.map(it => 1 + (towers.find(it) else panic("it's in the list")))
}

// Several numbers may give one tower, and the lowest of them stands for it.
pub fn Round.lowest_like(self, number: TowerNumber) -> TowerNumber {
  if self == :rush { lowest_rush_numbers[number - 1] } else { number }
}

// The towers to choose a new one from. Once all the others have been raced, any of them will do.
pub fn Round.new_towers(self, raced: [TowerNumber], leaving: TowerNumber?) -> List<TowerNumber> {
  claim not result.is_empty()
  claim if leaving is some(left) {
    every choice in result { @lowest_like(choice) != @lowest_like(left) }
  }

  claim every number in tower_numbers() {
    if (leaving is none or leaving is some(left) and @lowest_like(number) != @lowest_like(left))
        and (every done in raced { @lowest_like(done) != @lowest_like(number) }) {
      every choice in result {
        every done in raced { @lowest_like(done) != @lowest_like(choice) }
      }
    }
  }

  left = leaving.map(number => @lowest_like(number))
  done = raced.map(number => @lowest_like(number))
  others = tower_numbers().filter(number => @lowest_like(number) != left)
  prove others.has(1) or others.has(2)
  unraced = others.filter(number => not done.has(@lowest_like(number)))
  if unraced.is_empty() { others } else { unraced }
}

pub fn tower_numbers() -> List<TowerNumber> {
  claim every number in 1..=999 { result.get(number - 1) == number }

  List.filled_by(last_tower_number, i => i + 1)
}

// The same round and number always give the same tower, so that a class can share one.
pub fn Round.tower(self, number: TowerNumber) -> Tower {
  claim score.stars_earned(Sketch().curve(), curve.traced_by(result)) == 0

  var rng = random.stream(number, Int(self))
  loop {
    candidate = @blueprint(edit rng).build()
    if needs_thought(candidate) { return candidate }
  }
}

// Bulges and a rush can cancel out, and then a plain straight line would earn a star.
pub fn needs_thought(candidate: Tower) -> Bool {
  score.stars_earned(Sketch().curve(), curve.traced_by(candidate)) == 0
}

fn Round.blueprint(self, edit rng: Rng) -> Blueprint {
  match self {
    :drums => drums(edit rng)
    :funnel => Blueprint { wall: alternating(edit rng, 2) }
    :waist => Blueprint { wall: alternating(edit rng, 3), is_curved: true }
    :oddball => Blueprint { wall: alternating(edit rng, rng.between(5, 6)), is_curved: true }
    :rush => Blueprint { wall: barrel(uniform(edit rng, 2.4, 3.2)), rush_time: rush_time(edit rng) }
    :busy => {
      Blueprint { wall: alternating(edit rng, 4), is_curved: true, rush_time: rush_time(edit rng) }
    }
    :hollow => hollow(edit rng)
    :finale => finale(edit rng)
  }
}

fn drums(edit rng: Rng) -> Blueprint {
  (wide, narrow) = (uniform(edit rng, 3.2, 3.9), uniform(edit rng, 1.6, 2.1))
  (lower, upper) = if rng.chance(0.5) { (wide, narrow) } else { (narrow, wide) }
  joint = F64(rng.between(4, 8))
  wall: List<WallPoint> = [
    WallPoint { height: 0.0, radius: lower },
    WallPoint { height: joint, radius: lower },
    WallPoint { height: joint, radius: upper },
    WallPoint { height: 12.0, radius: upper },
  ]

  Blueprint { wall }
}

// From outside this is a plain barrel, so all of the curve's bend comes from the shaft.
fn hollow(edit rng: Rng) -> Blueprint {
  radius = uniform(edit rng, 3.2, 3.8)
  (wide, narrow) = (radius - uniform(edit rng, 0.25, 0.45), uniform(edit rng, 0.4, 1.0))
  (floor_radius, brim_radius) = if rng.chance(0.5) { (wide, narrow) } else { (narrow, wide) }
  Blueprint { wall: barrel(radius), shaft: Shaft { floor_radius, brim_radius } }
}

fn finale(edit rng: Rng) -> Blueprint {
  radius = uniform(edit rng, 1.0, 1.5)
  Blueprint {
    wall: alternating(edit rng, rng.between(4, 5), neck: radius + 0.5),
    is_curved: true,
    shaft: Shaft { floor_radius: radius, brim_radius: radius },
    rush_time: rush_time(edit rng),
  }
}

fn barrel(radius: F64) -> List<WallPoint> {
  [WallPoint { height: 0.0, radius }, WallPoint { height: 12.0, radius }]
}

// Necks and bulges by turns, at roughly even heights.
fn alternating(edit rng: Rng, count: Int, neck: F64 = 1.1) -> List<WallPoint> {
  spacing = 12.0 / F64(count - 1)
  first_neck = rng.below(2)
  List.filled_by(count, i => {
    shift = if 0 < i < count - 1 { uniform(edit rng, -0.25, 0.25) } else { 0.0 }
    is_neck = i % 2 == first_neck
    radius = if is_neck { uniform(edit rng, neck, neck + 0.5) } else { uniform(edit rng, 3.0, 4.0) }
    WallPoint { height: (F64(i) + shift) * spacing, radius }
  })
}

// A rush starts between 6:40 and 7:40, and lasts for forty minutes or an hour.
fn rush_time(edit rng: Rng) -> (Second, Second) {
  twenty_minutes = 20 * 60
  from = rng.between(2, 5) * twenty_minutes
  (from, from + rng.between(2, 3) * twenty_minutes)
}

fn uniform(edit rng: Rng, low: F64, high: F64) -> F64 { low + (high - low) * rng.float() }
