// What the round asks of the student, and the way to another tower.
import icons { Icon }
import ../rules/rounds { Round }
import ../state/game

table advice(round: Round) -> Str {
  :drums   => "One drum is wide and one is narrow. The town drinks at a steady rate. Where does the level hurry?"
  :funnel  => "This wall slopes, so the level never falls at the same speed twice."
  :waist   => "Twice as wide holds four times the water. Mind the middle."
  :oddball => "Necks and bulges by turns. Read the tank from the brim down."
  :rush    => "A plain barrel at last, but the town has woken up. Watch the demand under the chart."
  :busy    => "Which part of the tank will the water have reached when breakfast begins?"
  :hollow  => "It looks like a barrel, but a dry shaft runs up the middle. Only the ring around it holds water."
  :finale  => "Bulges, a hollow shaft and a breakfast rush, all at once."
}

pub view Brief() {
  <div class="brief">
    <p>{advice(game.round)}</p>
    <div class="tools">
      <button class="ghost small" on.click={game.new_tower()}>
        <Icon name={icons.dices}/>"New tower"
      </button>
    </div>
  </div>
}
