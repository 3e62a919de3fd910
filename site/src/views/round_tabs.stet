// The row of rounds, and what each one asks of the student.
import widgets/tabs
import ../rules/rounds { Round }
import ../state/game

pub table brief(round: Round) -> Str {
  :drums   => "One drum is wide and one is narrow. The town drinks at a steady rate. Where does the level hurry?"
  :funnel  => "This wall slopes, so the level never falls at the same speed twice."
  :waist   => "Twice as wide holds four times the water. Mind the middle."
  :oddball => "Necks and bulges by turns. Read the tank from the brim down."
  :rush    => "A plain barrel at last, but the town has woken up. Watch the demand under the chart."
  :busy    => "Which part of the tank will the water have reached when breakfast begins?"
  :hollow  => "It looks like a barrel, but a dry shaft runs up the middle. Only the ring around it holds water."
  :finale  => "Bulges, a hollow shaft and a breakfast rush, all at once."
}

pub view RoundTabs() {
  <tabs.Tabs
    id="rounds"
    class="rounds"
    aria-label="Rounds"
    items={Round.all}
    selected={game.round}
    on.select={game.go_to(value)}
  >
    view label(round) { <span class="title">{round.title}</span> }
  </tabs.Tabs>
}
