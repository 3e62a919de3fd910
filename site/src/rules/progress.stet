// The best that a student has done in each round.
import json { Json }
import ./curve { Curve }
import ./place { Puzzle }
import ./rounds { Round }
import ./score { Percent, Stars }

// The keys are the rounds' names, so rounds can be added or reordered later.
pub data Progress { best: Map<Text, Percent> = Map() }
pub Progress is Json

pub fn Progress.best_in(self, round: Round) -> Percent? { @best.get(round.name) }

pub fn Progress.stars_in(self, round: Round) -> Stars { score.stars_for(@best_in(round) else 0) }

pub fn Progress.record(edit self, puzzle: Puzzle, raced: Curve, real: Curve) {
  // A round's tab gains just the stars that the score card shows, and never loses any.
  claim if puzzle is :dealt(round, _) {
    @stars_in(round) == max((old self).stars_in(round), score.stars_earned(raced, real))
  }

  // Neither a made tower nor an impossible curve changes anything.
  claim if puzzle is :dealt(round, _) and raced.falls_throughout() {
    @best_in(round) == max(score.compare(raced, real).points, (old self).best_in(round) else 0)
  } else {
    identical(self, old self)
  }

  claim every other: Round {
    puzzle is :dealt(round, _) and other == round or @best_in(other) == (old self).best_in(other)
  }

  :dealt(round, _) = puzzle else return
  points = score.counted_points(raced, real) else return
  @best[round.name] = max(points, @best_in(round) else 0)
}

pub fn Progress.merged_with(self, other: Progress) -> Progress {
  claim every round: Round {
    result.stars_in(round) == max(@stars_in(round), other.stars_in(round))
  }

  var merged = self
  for name, points in other.best {
    invariant every round: Round {
      merged.stars_in(round)
        == max(@stars_in(round), if _rest.has(round.name) { 0 } else { other.stars_in(round) })
    }

    merged.best[name] = max(points, merged.best.get(name) else 0)
  }

  merged
}
