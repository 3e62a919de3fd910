// The row of rounds, with the stars that have been earned in each, and then the workshop.
import icons { Icon }
import widgets/tabs
import ../rules/rounds { Round }
import ../state/game
import ../state/race
import ./star_row { StarRow }

// A made tower and a bad link are `elsewhere`, which isn't in the row.
type Tab = round(Round) | workshop | elsewhere

pub view RoundTabs() {
  live selected: Tab = match game.here {
    :playing(:dealt(round, _)) => :round(round)
    :workshop => :workshop
    else => :elsewhere
  }

  <tabs.Tabs
    id="rounds"
    class="rounds"
    aria-label="Rounds"
    items={Round.all.map(it => Tab.round(it)) + [Tab.workshop]}
    selected={@selected}
    on.select={if value is :round(round) { game.go_to(round) } else { game.go_to_workshop() }}
  >
    view label(tab) {
      <span class="round-label">
        if tab is :round(round) {
          <span class="round-title">{round.title}</span>
          <StarRow count={race.bests.stars_in(round)}/>
        } else {
          <span class="round-title">"Workshop"</span>
          <Icon name={icons.hammer}/>
        }
      </span>
    }
  </tabs.Tabs>
}
