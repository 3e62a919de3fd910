// The chart that the student draws on.
import ../rules/pen { Point }
import ../state/game
import ../rules/morning
import ../state/pad
import ../state/race
import ./trace { Runners, Spotlight, Trace }
import ./graph_paper { DemandStrip, GraphPaper }
import ./ink { Ink }
import ./scale { brim_y, chart_width, picture_height, plot_left }

// The event gives pixels on the screen, and the chart may be drawn at any size.
fn point_of(event: PointerEvent) -> Point {
  scale.point_at(event.x * chart_width / event.width, event.y * picture_height / event.height)
}

pub view Chart() {
  <svg
    class="chart"
    viewBox="0 0 {chart_width} {picture_height}"
    role="application"
    aria-label="Your sketch of the level against time"
    on.pointerdown={if event.button == 0 { pad.touch_down(event.id, point_of(event)) }}
    on.pointermove={pad.move(event.id, point_of(event))}
    on.pointerup={pad.lift(event.id)}
    on.pointercancel={pad.cancel(event.id)}
  >
    <pattern id="hatching" width="8" height="8" patternUnits="userSpaceOnUse">
      <path class="hatch" d="M -2 2 l 4 -4 M 0 8 l 8 -8 M 6 10 l 4 -4"/>
    </pattern>
    <text class="heading" x={plot_left} y="32">"Water level through the morning"</text>
    <GraphPaper/>
    <DemandStrip demand={game.real.demand}/>
    if race.phase != :sketching {
      until = if race.phase == :racing { race.time } else { morning.length }
      <Trace real={game.real} sketched={pad.sketched} until={until}/>
    } else if pad.drawing.is_blank() {
      <Invitation/>
    }
    if race.lesson is some(span) { <Spotlight span={span}/> }
    <Ink drawing={pad.drawing}/>
    if race.phase != :sketching {
      <Runners real={game.real} sketched={pad.sketched} time={race.time}/>
    }
  </svg>
}

view Invitation() {
  <circle class="beacon" cx={plot_left} cy={brim_y} r="14"/>
  <g class="invitation">
    <path d="M 190 176 Q 100 160 62 80 m -3 16 l 3 -16 l 14 8"/>
    <text class="large" x="204" y="186">"Start here, and draw the fall"</text>
    <text x="204" y="218">"Full at 6:00, empty at 10:00. But in between?"</text>
  </g>
}
