// Generates the towers that the rounds deal. Each round has a family of shapes, and a tower's
// number seeds the choice of one.
import random { Rng }
import ./blueprint { Blueprint, WallPoint }
import ./curve
import ./morning { Second }
import ./rounds { Round, TowerNumber }
import ./score
import ./sketch { Sketch }
import ./tower { Shaft, Tower }

// The same round and number always give the same tower, so that a class can share one.
pub fn tower_of(round: Round, number: TowerNumber) -> Tower {
  claim score.stars_earned(Sketch().curve(), curve.traced_by(result)) == 0

  var rng = random.stream(number, Int(round))
  loop {
    candidate = blueprint_for(round, edit rng).build()
    if needs_thought(candidate) { return candidate }
  }
}

// Bulges and a rush can cancel out, and then a plain straight line would earn a star.
pub fn needs_thought(candidate: Tower) -> Bool {
  score.stars_earned(Sketch().curve(), curve.traced_by(candidate)) == 0
}

fn blueprint_for(round: Round, edit rng: Rng) -> Blueprint {
  match round {
    :drums => drums(edit rng)
    :funnel => Blueprint { wall: alternating(edit rng, 2) }
    :waist => Blueprint { wall: alternating(edit rng, 3), is_curved: true }
    :oddball => Blueprint { wall: alternating(edit rng, rng.between(5, 6)), is_curved: true }
    :rush => Blueprint { wall: barrel(uniform(edit rng, 2.4, 3.2)), rush_time: rush_time(edit rng) }
    :busy => {
      Blueprint { wall: alternating(edit rng, 4), is_curved: true, rush_time: rush_time(edit rng) }
    }
    :hollow => hollow(edit rng)
    :finale => finale(edit rng)
  }
}

fn drums(edit rng: Rng) -> Blueprint {
  (wide, narrow) = (uniform(edit rng, 3.2, 3.9), uniform(edit rng, 1.6, 2.1))
  (lower, upper) = if rng.chance(0.5) { (wide, narrow) } else { (narrow, wide) }
  joint = F64(rng.between(4, 8))
  wall: List<WallPoint> = [
    WallPoint { height: 0.0, radius: lower },
    WallPoint { height: joint, radius: lower },
    WallPoint { height: joint, radius: upper },
    WallPoint { height: 12.0, radius: upper },
  ]

  Blueprint { wall }
}

// From outside this is a plain barrel, so all of the curve's bend comes from the shaft.
fn hollow(edit rng: Rng) -> Blueprint {
  radius = uniform(edit rng, 3.2, 3.8)
  (wide, narrow) = (radius - uniform(edit rng, 0.25, 0.45), uniform(edit rng, 0.4, 1.0))
  (floor_radius, brim_radius) = if rng.chance(0.5) { (wide, narrow) } else { (narrow, wide) }
  Blueprint { wall: barrel(radius), shaft: Shaft { floor_radius, brim_radius } }
}

fn finale(edit rng: Rng) -> Blueprint {
  radius = uniform(edit rng, 1.0, 1.5)
  Blueprint {
    wall: alternating(edit rng, rng.between(4, 5), neck: radius + 0.5),
    is_curved: true,
    shaft: Shaft { floor_radius: radius, brim_radius: radius },
    rush_time: rush_time(edit rng),
  }
}

fn barrel(radius: F64) -> List<WallPoint> {
  [WallPoint { height: 0.0, radius }, WallPoint { height: 12.0, radius }]
}

// Necks and bulges by turns, at roughly even heights.
fn alternating(edit rng: Rng, count: Int, neck: F64 = 1.1) -> List<WallPoint> {
  spacing = 12.0 / F64(count - 1)
  first_neck = rng.below(2)
  List.filled_by(count, i => {
    shift = if 0 < i < count - 1 { uniform(edit rng, -0.25, 0.25) } else { 0.0 }
    is_neck = i % 2 == first_neck
    radius = if is_neck { uniform(edit rng, neck, neck + 0.5) } else { uniform(edit rng, 3.0, 4.0) }
    WallPoint { height: (F64(i) + shift) * spacing, radius }
  })
}

// A rush starts between 6:40 and 7:40, and lasts for forty minutes or an hour.
fn rush_time(edit rng: Rng) -> (Second, Second) {
  twenty_minutes = 20 * 60
  from = rng.between(2, 5) * twenty_minutes
  (from, from + rng.between(2, 3) * twenty_minutes)
}

fn uniform(edit rng: Rng, low: F64, high: F64) -> F64 { low + (high - low) * rng.float() }
