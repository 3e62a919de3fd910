// The tools that go with the place that's showing.
import icons { Icon }
import ../state/game
import ../state/race
import ../state/start_over
import ./figures
import ./help
import ./sharing
import ./unit_switch { UnitSwitch }

pub view Toolbar() {
  <div class="tools">
    if game.here is not :bad_link(_) { <UnitSwitch/> }
    if game.puzzle is not none {
      <button class="ghost small" disabled={race.phase != :reviewing} on.click={figures.open()}>
        <Icon name={icons.sheet}/>"Numbers"
      </button>
    }
    if game.round is not none {
      <button class="ghost small" on.click={game.new_tower()}>
        <Icon name={icons.dices}/>"New tower"
      </button>
    }
    if game.here is not :bad_link(_) {
      <button class="ghost small" on.click={await sharing.copy_link()}>
        <Icon name={icons.link}/>"Copy link"
      </button>
    }
    <button class="ghost small" on.click={start_over.ask()}>
      <Icon name={icons.trash_2}/>"Start over"
    </button>
    <button class="ghost small" on.click={help.open()}>
      <Icon name={icons.circle_question_mark}/>"Help"
    </button>
  </div>
}
