// What the round asks of the student, and the tools that go with its tower.
import browser
import icons { Icon }
import widgets/toasts
import ../rules/design { Design, DesignShaft, tick_text }
import ../rules/link { query_of }
import ../rules/rounds { Round }
import ../state/game
import ../state/race
import ../state/start_over
import ../state/workshop
import ./figures { Figures }
import ./help { Help }
import ./unit_switch { UnitSwitch }
import ./words { times_text }

table advice(round: Round) -> Str {
  :drums   => "Water leaves this round tower at a steady rate. How will its level fall?"
  :funnel  => "This wall slopes, so the level never falls at the same speed twice."
  :waist   => "Twice as wide holds four times the water. Mind the middle."
  :oddball => "Necks and bulges by turns. Read the tank from the brim down."
  :rush    => "A plain barrel at last, but at breakfast the town draws three times as much."
  :busy    => "Which part of the tank will the water have reached when breakfast begins?"
  :hollow  => "A dry shaft runs up the middle, and only the ring around it holds water."
  :finale  => "Bulges, a hollow shaft and a breakfast rush, all at once."
}

fn description(plan: Design) -> Text {
  widens = any knot in 0..design.top_knot { plan.wall[knot] < plan.wall[knot + 1] }
  narrows = any knot in 0..design.top_knot { plan.wall[knot] > plan.wall[knot + 1] }
  shaft = if plan.shaft == DesignShaft {} { "" } else { " round a dry shaft" }
  demand = plan.rush.map(it => {
    "{times_text(it.factor)} as much from {tick_text(it.from)} to {tick_text(it.until)}"
  })

  "This wall {wall_words(widens, narrows)}{shaft}, and the town draws {demand else "steadily"}."
}

table wall_words(widens: Bool, narrows: Bool) -> Str {
  false | false => "stands upright"
  true  | false => "widens as it rises"
  false | true  => "narrows as it rises"
  true  | true  => "goes in and out"
}

pub view Brief() {
  var shows_help = false
  var shows_figures = false

  // Back can change the tower under the dialog, which mustn't give away that one's answer.
  task close_figures {
    run while race.phase != :reviewing

    @shows_figures = false
  }

  <div class="brief">
    <p>
      match game.here {
        :playing(:dealt(round, _)) => "{advice(round)}"
        :playing(:made(plan)) => "{description(plan)}"
        :workshop => "Drag the handles to shape a tower."
        :bad_link(_) => "Mend the address, or pick a tab."
      }
    </p>
    <div class="tools">
      if game.here is not :bad_link(_) { <UnitSwitch/> }
      if game.puzzle is not none {
        <button
          class="ghost small"
          disabled={race.phase != :reviewing}
          on.click={@shows_figures = true}
        >
          <Icon name={icons.sheet}/>"Numbers"
        </button>
      }
      if game.round is not none {
        <button class="ghost small" on.click={game.new_tower()}>
          <Icon name={icons.dices}/>"New tower"
        </button>
      }
      if game.here is not :bad_link(_) {
        <button class="ghost small" on.click={await copy_link()}>
          <Icon name={icons.link}/>"Copy link"
        </button>
      }
      <button class="ghost small" on.click={start_over.ask()}>
        <Icon name={icons.trash_2}/>"Start over"
      </button>
      <button class="ghost small" on.click={@shows_help = true}>
        <Icon name={icons.circle_question_mark}/>"Help"
      </button>
    </div>
  </div>
  if @shows_figures { <Figures on.close={@shows_figures = false}/> }
  if @shows_help { <Help on.close={@shows_help = false}/> }
}

// The workshop's own address has no design in it, so there the link is its made tower's.
fn copy_link() {
  address = browser.window.location
  (link, otherwise) = if game.here == :workshop {
    ("{address.origin}{address.pathname}?{query_of(workshop.plan)}", "Press Play it, and the")
  } else {
    (address.href, "The")
  }

  if await Clipboard.write(link) {
    toasts.show("Copied. Anyone who opens the link gets this same tower.", kind: :success)
  } else {
    toasts.show(
      "This browser wouldn't copy it. {otherwise} page's address is the link.",
      kind: :warning,
    )
  }
}
