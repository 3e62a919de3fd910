// The buttons under the chart.
import icons { Icon }
import ../state/game
import ../state/pad
import ../state/race
import ./undo_buttons { UndoButtons }

pub view Controls() {
  live can_change = pad.is_open and not pad.drawing.is_blank()

  <div class="controls">
    <div class="group">
      <UndoButtons
        can_undo={pad.can_undo}
        can_redo={pad.can_redo}
        on.undo={pad.undo_change()}
        on.redo={pad.redo_change()}
      />
      <button disabled={not @can_change} on.click={pad.smooth()}>
        <Icon name={icons.spline}/>"Smooth"
      </button>
      <button disabled={not @can_change} on.click={pad.clear()}>
        <Icon name={icons.eraser}/>"Clear"
      </button>
    </div>
    <div class="racing">
      <RaceButton/>
      if race.phase == :reviewing { <OnwardButton/> }
    </div>
  </div>
}

view OnwardButton() {
  if game.round is none {
    <button class="onward primary" on.click={game.reshape()}>
      <Icon name={icons.hammer}/>"Reshape"
    </button>
  } else if game.round?.next() is some(next) {
    <button class="onward primary" on.click={game.go_to(next)}>
      "Next round"<Icon name={icons.arrow_right}/>
    </button>
  } else {
    <button class="onward primary" on.click={game.new_tower()}>"Play again"</button>
  }
}

// The second half of a double click mustn't skip the race that the first half began.
fn press_race_button(event: PointerEvent) {
  if event.click_count > 1 { return }
  if race.phase == :racing { race.finish() } else { race.start() }
}

// This stays one button through all the phases, so that it keeps the focus.
view RaceButton() {
  <button
    class="race"
    class.primary={race.phase == :sketching}
    disabled={pad.drawing.is_blank()}
    on.click={press_race_button(event)}
  >
    match race.phase {
      :sketching => { <Icon name={icons.play}/>"Race!" }
      :racing => { <Icon name={icons.skip_forward}/>"Skip" }
      :reviewing => { <Icon name={icons.rotate_ccw}/>"Replay" }
    }
  </button>
}
