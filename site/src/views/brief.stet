// One sentence above the game, which says what the place that's showing asks of the student.
import ../rules/design { Design, DesignShaft, tick_text }
import ../rules/rounds { Round }
import ../state/game
import ./words { times_text }

pub view Brief() {
  <p>
    match game.here {
      :playing(:dealt(round, _)) => "{advice(round)}"
      :playing(:made(plan)) => "{description(plan)}"
      :workshop => "Drag the handles to shape a tower."
      :bad_link(_) => "Mend the address, or pick a tab."
    }
  </p>
}

table advice(round: Round) -> Str {
  :drums   => "Water leaves this round tower at a steady rate. How will its level fall?"
  :funnel  => "This wall slopes, so the level never falls at the same speed twice."
  :waist   => "Twice as wide holds four times the water. Mind the middle."
  :oddball => "Necks and bulges by turns. Read the tank from the brim down."
  :rush    => "A plain barrel at last, but at breakfast the town draws three times as much."
  :busy    => "Which part of the tank will the water have reached when breakfast begins?"
  :hollow  => "A dry shaft runs up the middle, and only the ring around it holds water."
  :finale  => "Bulges, a hollow shaft and a breakfast rush, all at once."
}

fn description(plan: Design) -> Text {
  widens = any knot in 0..design.top_knot { plan.wall[knot] < plan.wall[knot + 1] }
  narrows = any knot in 0..design.top_knot { plan.wall[knot] > plan.wall[knot + 1] }
  shaft = if plan.shaft == DesignShaft {} { "" } else { " round a dry shaft" }
  demand = plan.rush.map(it => {
    "{times_text(it.factor)} as much from {tick_text(it.from)} to {tick_text(it.until)}"
  })

  "This wall {wall_words(widens, narrows)}{shaft}, and the town draws {demand else "steadily"}."
}

table wall_words(widens: Bool, narrows: Bool) -> Str {
  false | false => "stands upright"
  true  | false => "widens as it rises"
  false | true  => "narrows as it rises"
  true  | true  => "goes in and out"
}
