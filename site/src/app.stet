import widgets/dialog
import widgets/tabs
import widgets/toasts
import ./rules/attempt { Attempt }
import ./rules/progress { Progress }
import ./state/commands
import ./state/game
import ./state/pad
import ./state/race
import ./state/saved_stars
import ./state/saves
import ./state/start_over
import ./state/store
import ./views/bad_link { BadLink }
import ./views/bench { Bench }
import ./views/brief { Brief }
import ./views/coach { Coach }
import ./views/controls { Controls }
import ./views/figures { Figures }
import ./views/help { Help }
import ./views/round_tabs { RoundTabs }
import ./views/save_notice { SaveNotice }
import ./views/score_card { ScoreCard }
import ./views/stage { Stage }
import ./views/toolbar { Toolbar }

// A race is saved, and earns stars, only on a tower that has none. No handler can go round that.
claim before saves.keep_race(puzzle, _, _) { saves.first_race(puzzle) returned none }

claim never uses Progress.record except [saves.keep_race]

// Work reaches the storage only by a save, which looks for a Start over first.
claim never uses store.hold except [saves.save]

claim never uses Storage.set except [
  saves.save,
  start_over.start_afresh,
  start_over.forget_all_work,
]

// Only a save or a Start over can drop work that's waiting to be saved.
claim never uses store.drop_held_except except [start_over.start_afresh]

claim never uses saved_stars.drop_unsaved except [start_over.start_afresh, saves.save]

// Start over asks first.
claim before start_over.forget_all_work() { dialog.confirm returned true }

// No handler can go round an Attempt's claims by putting a new one in its place.
claim never uses Attempt.new except [game.saved_attempt]

view Page() {
  // The words under the chart change during a stroke. If that made the page shorter, the browser
  // might scroll it back, and so move the chart under the pen.
  var height_when_pressed = 0.0
  live least_height = if pad.is_pen_down { @height_when_pressed } else { 0.0 }

  <main
    style.min-height="{@least_height}px"
    on.pointerdown={@height_when_pressed = event.height}
    on.keydown={commands.press(event)}
  >
    <header>
      <h1>"Draw the Falling Level"</h1>
      <RoundTabs/>
    </header>
    <tabs.Panel id="rounds" class="round">
      <div class="brief"><Brief/><Toolbar/></div>
      <Figures/>
      <Help/>
      match game.here {
        :playing(_) => <Game/>
        :workshop => <Bench/>
        :bad_link(refusal) => <BadLink refusal={refusal}/>
      }
    </tabs.Panel>
    <dialog.ConfirmDialog/>
    <toasts.ToastList/>
  </main>
}

view Game() {
  <Stage/>
  <div class="below">
    if race.phase == :reviewing and race.entry is some(entry) { <ScoreCard entry={entry}/> }
    <Coach/>
    <Controls/>
    <SaveNotice/>
  </div>
}
