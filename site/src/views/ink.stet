// The student's curve, with a mark on any part of it that's impossible.
import ../rules/curve { Curve, Step, Stretch, step_count, time_of }
import ../rules/sketch { Sketch }
import ./scale { brim_y, floor_y, points_text, x_of, y_of }

fn place_of(shown: Curve, step: Step) -> (F64, F64) {
  (x_of(time_of(step)), y_of(shown.levels[step]))
}

fn line_between(shown: Curve, from: Step, until: Step) -> Text {
  points_text(List.filled_by(until - from + 1, i => place_of(shown, from + i)))
}

// The parts that the pen has really been over. A step by itself becomes a dot.
fn inked_path(drawing: Sketch) -> Text {
  shown = drawing.curve()
  var path = ""
  for step in 0..=step_count {
    if not drawing.has(step) { continue }
    (x, y) = place_of(shown, step)
    if step == 0 or not drawing.has(step - 1) { path.add("M {x} {y} ") }
    path.add("L {x} {y} ")
  }

  path
}

pub view Ink(drawing: Sketch) {
  live shown = drawing.curve()

  if not drawing.is_blank() {
    <polyline class="sketched" points={line_between(@shown, 0, step_count)}/>
    <path class="inked" d={inked_path(drawing)}/>
  }
  for step in 1..step_count {
    if drawing.has(step) and not drawing.has(step - 1) and not drawing.has(step + 1) {
      (x, y) = place_of(@shown, step)
      <circle class="dot" cx={x} cy={y} r="5"/>
    }
  }
  for stretch in @shown.impossible_stretches() key stretch.from {
    <Impossible shown={@shown} stretch={stretch}/>
  }
  <circle class="given" cx={x_of(0)} cy={brim_y} r="6"/>
  <circle class="given" cx={x_of(time_of(step_count))} cy={floor_y} r="6"/>
}

view Impossible(shown: Curve, stretch: Stretch) {
  live left = x_of(time_of(stretch.from))
  live width = x_of(time_of(stretch.until)) - @left

  <g class="impossible">
    <rect x={@left} y={brim_y} width={@width} height={floor_y - brim_y} fill="url(#hatching)"/>
    <polyline points={line_between(shown, stretch.from, stretch.until)}/>
  </g>
}
