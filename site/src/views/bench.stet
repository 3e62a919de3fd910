// The workshop: a tank to shape, and the curve that it drains along.
import icons { Icon }
import ../rules/dealt
import ../rules/made
import ../rules/morning
import ../rules/tower { Tower }
import ../state/game
import ../state/preferences
import ../state/workshop
import ./fittings { Fittings }
import ./graph_paper { DemandStrip, GraphPaper }
import ./lathe { Lathe }
import ./save_notice { SaveNotice }
import ./scale { chart_width, picture_height, plot_left, plot_right }
import ./trace { Trace }
import ./undo_buttons { UndoButtons }
import ./words { rate_text, volume_text }

pub view Bench() {
  live real = made.tower_of(workshop.plan)

  <div class="bench">
    <Lathe real={@real}/>
    <TrueCurve real={@real}/>
    <Fittings/>
  </div>
  <div class="foot">
    <p class="verdict" role="status">
      if not dealt.needs_thought(@real) {
        <b>"A straight line would earn a star."</b>
        " "
        <span>"You can still play it."</span>
      }
    </p>
    <UndoButtons
      can_undo={workshop.can_undo}
      can_redo={workshop.can_redo}
      on.undo={workshop.undo_change()}
      on.redo={workshop.redo_change()}
    />
    <button class="primary" on.click={game.play_draft()}><Icon name={icons.play}/>"Play it"</button>
    <SaveNotice/>
  </div>
}

view TrueCurve(real: Tower) {
  live holds = "Holds {volume_text(real.tank.capacity(), preferences.unit)}"

  <svg
    class="true-curve"
    viewBox="0 0 {chart_width} {picture_height}"
    role="img"
    aria-label="The true curve. {@holds}, at {rate_text(real.demand.usual, preferences.unit)}."
  >
    <text x={plot_left} y="32">"Water level, in meters"</text>
    <text class="holds" x={plot_right} y="32">{@holds}</text>
    <GraphPaper/>
    <DemandStrip demand={real.demand}/>
    <Trace real={real} sketched={none} until={morning.length}/>
  </svg>
}
