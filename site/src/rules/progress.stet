// The best that a student has done in each round.
import json { Json }
import ./rounds { Round }
import ./score { Percent }

// The keys are the rounds' names, so rounds can be added or reordered later.
pub data Progress { best: Map<Text, Percent> = Map() }
pub Progress is Json

pub fn Progress.best_in(self, round: Round) -> Percent? { @best.get(round.name) }

pub fn Progress.record(edit self, round: Round, points: Percent) {
  claim @best_in(round) == max(points, (old self).best_in(round) else 0)
  claim every other: Round {
    other == round or @best_in(other) == (old self).best_in(other)
  }

  @best[round.name] = max(points, @best_in(round) else 0)
}
