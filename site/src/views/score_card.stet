// The result of the race, and of any redrawing after it.
import ../rules/curve { Curve }
import ../rules/score
import ../state/game
import ../state/pad
import ./star_row { StarRow }

pub view ScoreCard(entry: Curve) {
  live result = score.compare(entry, game.answer)

  <div class="score" role="status">
    <b class="points">{@result.points}</b>
    <div>
      <StarRow count={score.stars_earned(entry, game.answer)}/>
      if not entry.falls_throughout() {
        <small>"No tower, so no stars"</small>
      } else {
        <small>"Closeness {@result.closeness} · Steepness {@result.steepness}"</small>
      }
      if pad.sketched != entry and not pad.drawing.is_blank() {
        <small class="practice">
          "Practice: {score.compare(pad.sketched, game.answer).points}"
        </small>
      }
    </div>
  </div>
}
