// What the round asks of the student, and the tools that go with its tower.
import browser
import icons { Icon }
import widgets/toasts
import ../rules/rounds { Round }
import ../state/game
import ../state/race
import ./figures { Figures }
import ./help { Help }

table advice(round: Round) -> Str {
  :drums   => "Water leaves this round tower at a steady rate. How will its level fall?"
  :funnel  => "This wall slopes, so the level never falls at the same speed twice."
  :waist   => "Twice as wide holds four times the water. Mind the middle."
  :oddball => "Necks and bulges by turns. Read the tank from the brim down."
  :rush    => "A plain barrel at last, but at breakfast the town draws three times as much."
  :busy    => "Which part of the tank will the water have reached when breakfast begins?"
  :hollow  => "A dry shaft runs up the middle, and only the ring around it holds water."
  :finale  => "Bulges, a hollow shaft and a breakfast rush, all at once."
}

pub view Brief() {
  var shows_help = false
  var shows_figures = false

  // Back can change the tower under the dialog, which mustn't give away that one's answer.
  task close_figures {
    run while race.phase != :reviewing

    @shows_figures = false
  }

  <div class="brief">
    <p>{advice(game.round)}</p>
    <div class="tools">
      <button
        class="ghost small"
        disabled={race.phase != :reviewing}
        on.click={@shows_figures = true}
      >
        <Icon name={icons.sheet}/>"Numbers"
      </button>
      <button class="ghost small" on.click={game.new_tower()}>
        <Icon name={icons.dices}/>"New tower"
      </button>
      <button class="ghost small" on.click={await copy_link()}>
        <Icon name={icons.link}/>"Copy link"
      </button>
      <button class="ghost small" on.click={game.start_over()}>
        <Icon name={icons.trash_2}/>"Start over"
      </button>
      <button class="ghost small" on.click={@shows_help = true}>
        <Icon name={icons.circle_question_mark}/>"Help"
      </button>
    </div>
  </div>
  if @shows_figures { <Figures on.close={@shows_figures = false}/> }
  if @shows_help { <Help on.close={@shows_help = false}/> }
}

fn copy_link() {
  if await Clipboard.write(browser.window.location.href) {
    toasts.show("Copied. Anyone who opens the link gets this same tower.", kind: :success)
  } else {
    toasts.show("This browser wouldn't copy it. The page's address is the link.", kind: :warning)
  }
}
