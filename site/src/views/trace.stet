// The real level on the chart, and the two runners that show where each curve has got to.
import ../rules/morning { Second }
import ../rules/tower { Tower }
import ../rules/curve { Curve, time_of }
import ../rules/score { Span }
import ./scale { brim_y, chart_width, floor_y, points_text, x_of, y_of }

// The level at each whole minute.
fn trace_of(real: Tower) -> List<(F64, F64)> {
  List.filled_by(morning.length / 60 + 1, i => (x_of(i * 60), y_of(real.level_at(i * 60))))
}

fn trace_of_sketch(sketched: Curve) -> List<(F64, F64)> {
  List.filled_by(morning.length / 60 + 1, i => (x_of(i * 60), y_of(sketched.level_at(i * 60))))
}

pub view Trace(real: Tower, sketched: Curve, until: Second) {
  live real_points = trace_of(real)
  live sketched_points = trace_of_sketch(sketched)
  live count = until / 60 + 1
  live gap = @real_points[..@count] + @sketched_points[..@count].reversed()

  <polygon class="gap" points={points_text(@gap)}/>
  <polyline class="traced" points={points_text(@real_points[..@count])}/>
}

// Frames the twenty minutes that the coach is talking about.
pub view Spotlight(span: Span) {
  live left = x_of(time_of(span.from))
  live width = x_of(time_of(span.until)) - @left

  <g class="spotlight">
    <rect x={@left} y={brim_y} width={@width} height={floor_y - brim_y}/>
    <text x={@left + @width / 2.0} y={brim_y - 5.0}>"▼"</text>
  </g>
}

// Each runner has a line out to its own tower.
pub view Runners(real: Tower, sketched: Curve, time: Second) {
  live x = x_of(time)

  <path class="now" d="M {@x} {brim_y} V {floor_y}"/>
  <g class="yours"><Runner x={@x} y={y_of(sketched.level_at(time))} edge={chart_width}/></g>
  <g class="real"><Runner x={@x} y={y_of(real.level_at(time))} edge={0.0}/></g>
}

view Runner(x: F64, y: F64, edge: F64) {
  if y < floor_y { <path class="sightline" d="M {x} {y} H {edge}"/> }
  <circle class="runner" cx={x} cy={y} r="7"/>
}
