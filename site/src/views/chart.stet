// The chart that the student draws on.
import ../rules/curve { Curve }
import ../rules/morning
import ../rules/pen { Point }
import ../state/game
import ../state/pad
import ../state/race
import ../state/tip
import ./graph_paper { DemandStrip, GraphPaper }
import ./ink { Ink }
import ./pointer { is_pressed, path_of, point_of }
import ./scale { brim_y, chart_width, picture_height, plot_left }
import ./trace { Key, Runners, Spotlight, Trace }
import ./words { meters_text }

fn touch_down(event: PointerEvent) {
  if event.button == 0 {
    pad.touch_down(event.id, point_of(event), scale.pixel_at(event.height))
  }
}

// A release may never be reported, as when a context menu takes it. The stroke then ends where the
// button was last known to be down.
fn move(event: PointerEvent) {
  if is_pressed(event) { pad.move(event.id, path_of(event)) } else { pad.lift(event.id) }
  tip.point_at(point_of(event))
}

fn lift(event: PointerEvent) {
  pad.move(event.id, [point_of(event)])
  pad.lift(event.id)
}

// The arrows move by twenty minutes or a quarter of a meter, and by less with Shift.
fn press_key(event: KeyEvent) {
  if event.ctrl or event.alt or event.meta { return }
  (steps, millimeters) = if event.shift { (1, 50) } else { (4, 250) }
  match event.key {
    "ArrowLeft" => tip.move_along(-steps)
    "ArrowRight" => tip.move_along(steps)
    "ArrowUp" => tip.raise(millimeters)
    "ArrowDown" => tip.raise(-millimeters)
    else => return
  }

  event.prevent_default()
}

fn tip_text(point: Point) -> Text {
  "{meters_text(point.level)} at {morning.clock_text(point.time.clamp(0, morning.length))}"
}

pub view Chart() {
  live sketched: Curve? = if pad.drawing.is_blank() { none } else { pad.sketched }

  <svg
    class="chart"
    viewBox="0 0 {chart_width} {picture_height}"
    role="application"
    aria-label="Your sketch of the level against time. The arrow keys move the pen."
    tabindex="0"
    on.keydown={press_key(event)}
    on.blur={tip.put_away()}
    on.pointerleave={tip.put_away()}
    on.pointerdown={touch_down(event)}
    on.pointermove={move(event)}
    on.pointerup={lift(event)}
    on.pointercancel={pad.cancel(event.id)}
  >
    <pattern id="hatching" width="8" height="8" patternUnits="userSpaceOnUse">
      <path class="hatch" d="M -2 2 l 4 -4 M 0 8 l 8 -8 M 6 10 l 4 -4"/>
    </pattern>
    <text class="heading" x={plot_left} y="32">"Water level, in meters"</text>
    <GraphPaper/>
    <DemandStrip demand={game.real.demand}/>
    if race.phase != :sketching {
      until = if race.phase == :racing { race.time } else { morning.length }
      <Trace real={game.real} sketched={@sketched} until={until}/>
      <Key has_sketch={@sketched is not none}/>
    } else if pad.drawing.is_blank() {
      <Invitation/>
    }
    if race.lesson is some(span) { <Spotlight span={span}/> }
    <Ink drawing={pad.drawing}/>
    if race.phase != :sketching {
      <Runners real={game.real} sketched={@sketched} time={race.time}/>
    }
    if tip.point is some(point) { <Tip point={point}/> }
  </svg>
  <span class="sr-only" aria-live="polite">
    if tip.keyed_step is not none and tip.point is some(point) { {tip_text(point)} }
  </span>
}

// A line runs from the pen to the same level of the real tower.
view Tip(point: Point) {
  live x = scale.x_of(point.time).clamp(plot_left, scale.plot_right)
  live y = scale.y_of(point.level)

  <path class="probe" d="M {@x} {@y} H 0"/>
  <circle class="tip" cx={@x} cy={@y} r="8"/>
  <text class="tip-text" x={scale.plot_right} y="32">{tip_text(point)}</text>
}

view Invitation() {
  <circle class="beacon" cx={plot_left} cy={brim_y} r="14"/>
  <g class="invitation">
    <path d="M 190 176 Q 100 160 62 80 m -3 16 l 3 -16 l 14 8"/>
    <text class="large" x="204" y="186">"Start here, and draw the fall"</text>
    <text x="204" y="218">"Full at 6:00, empty at 10:00. But in between?"</text>
  </g>
}
