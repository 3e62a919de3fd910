import widgets/tabs
import ./state/race
import ./views/coach { Coach }
import ./views/score_card { ScoreCard }
import ./views/brief { Brief }
import ./views/controls { Controls }
import ./views/round_tabs { RoundTabs }
import ./views/stage { Stage }

view Page() {
  <main>
    <header>
      <h1>"Draw the Falling Level"</h1>
      <RoundTabs/>
    </header>
    <tabs.Panel id="rounds" class="round">
      <Brief/>
      <Stage/>
      <div class="below">
        if race.phase == :reviewing and race.entry is some(entry) { <ScoreCard entry={entry}/> }
        <Coach/>
        <Controls/>
      </div>
    </tabs.Panel>
  </main>
}
