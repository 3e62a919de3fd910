// The buttons under the chart.
import icons { Icon }
import ../state/pad

pub view Controls() {
  live is_blank = pad.drawing.is_blank()

  <div class="controls">
    <div class="group">
      <button
        class="icon"
        aria-label="Undo"
        disabled={not pad.can_undo}
        on.click={pad.undo_change()}
      >
        <Icon name={icons.undo_2}/>
      </button>
      <button
        class="icon"
        aria-label="Redo"
        disabled={not pad.can_redo}
        on.click={pad.redo_change()}
      >
        <Icon name={icons.redo_2}/>
      </button>
      <button disabled={@is_blank} on.click={pad.smooth()}>
        <Icon name={icons.spline}/>"Smooth"
      </button>
      <button disabled={@is_blank} on.click={pad.clear()}>
        <Icon name={icons.eraser}/>"Clear"
      </button>
    </div>
  </div>
}
