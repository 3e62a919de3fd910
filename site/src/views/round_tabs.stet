// The row of rounds, with the stars that have been earned in each.
import widgets/tabs
import ../rules/rounds { Round }
import ../state/game
import ../state/race
import ./score_card { StarRow }

pub view RoundTabs() {
  <tabs.Tabs
    id="rounds"
    class="rounds"
    aria-label="Rounds"
    items={Round.all.map(it => some(it))}
    selected={game.round}
    on.select={if value is some(round) { game.go_to(round) }}
  >
    view label(tab) {
      round = tab else return
      <span class="round-label">
        <span class="round-title">{round.title}</span>
        <StarRow count={race.bests.stars_in(round)}/>
      </span>
    }
  </tabs.Tabs>
}
