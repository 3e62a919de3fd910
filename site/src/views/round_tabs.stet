// The row of rounds.
import widgets/tabs
import ../rules/rounds { Round }
import ../state/game

pub view RoundTabs() {
  <tabs.Tabs
    id="rounds"
    class="rounds"
    aria-label="Rounds"
    items={Round.all}
    selected={game.round}
    on.select={game.go_to(value)}
  >
    view label(round) { <span class="title">{round.title}</span> }
  </tabs.Tabs>
}
