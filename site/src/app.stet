import widgets/tabs
import widgets/toasts
import ./rules/attempt { Attempt }
import ./state/commands
import ./state/game
import ./state/race
import ./views/brief { Brief }
import ./views/coach { Coach }
import ./views/controls { Controls }
import ./views/round_tabs { RoundTabs }
import ./views/score_card { ScoreCard }
import ./views/stage { Stage }

// Stars are saved in just one place, so no other handler can go round the rule for earning them.
claim never uses Storage.set except [race.record_entry]

// No handler can go round an Attempt's claims by putting a new one in its place.
claim never uses Attempt.new except [game.first_attempt, Attempt.change_tower]

view Page() {
  <main on.keydown={commands.press(event)}>
    <header>
      <h1>"Draw the Falling Level"</h1>
      <RoundTabs/>
    </header>
    <tabs.Panel id="rounds" class="round">
      <Brief/>
      <Stage/>
      <div class="below">
        if race.phase == :reviewing and race.entry is some(entry) { <ScoreCard entry={entry}/> }
        <Coach/>
        <Controls/>
      </div>
    </tabs.Panel>
    <toasts.ToastList/>
  </main>
}
