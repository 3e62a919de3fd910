// The real level on the chart, and the two runners that show where each curve has got to.
import ../rules/curve { Curve, time_of }
import ../rules/morning { Second }
import ../rules/score { Span }
import ../rules/tank { Level }
import ../rules/tower { Tower }
import ./scale { brim_y, chart_width, floor_y, points_text, x_of, y_of }

// A line through the level at each whole minute.
fn trace(level_at: fn(Second) -> Level) -> List<(F64, F64)> {
  List.filled_by(
    morning.length / 60 + 1,
    minute => (x_of(minute * 60), y_of(level_at(minute * 60))),
  )
}

// The real level so far, and the gap between that and the sketch, if there's one.
pub view Trace(real: Tower, sketched: Curve?, until: Second) {
  live real_points = trace(time => real.level_at(time))
  live sketched_points = sketched.map(it => trace(time => it.level_at(time)))
  live count = until / 60 + 1

  if @sketched_points is some(points) {
    <polygon
      class="gap"
      points={points_text(@real_points[..@count] + points[..@count].reversed())}
    />
  }
  <polyline class="traced" points={points_text(@real_points[..@count])}/>
}

// Says which line is which. It's above the grid, where no curve can run through it.
pub view Key(has_sketch: Bool) {
  <g class="key">
    <g class="real"><path d="M 304 27 h 20"/><text x="330" y="32">"Real"</text></g>
    if has_sketch {
      <g class="yours"><path d="M 384 27 h 20"/><text x="410" y="32">"Yours"</text></g>
    }
  </g>
}

// Frames the twenty minutes that the coach is talking about.
pub view Spotlight(span: Span) {
  live left = x_of(time_of(span.from))
  live width = x_of(time_of(span.until)) - @left

  <g class="spotlight">
    <rect x={@left} y={brim_y} width={@width} height={floor_y - brim_y}/>
    <text x={@left + @width / 2.0} y={brim_y - 5.0}>"▼"</text>
  </g>
}

// Each runner has a line out to its own tower.
pub view Runners(real: Tower, sketched: Curve?, time: Second) {
  live x = x_of(time)

  <path class="now" d="M {@x} {brim_y} V {floor_y}"/>
  if sketched is some(it) {
    <g class="yours"><Runner x={@x} y={y_of(it.level_at(time))} edge={chart_width}/></g>
  }
  <g class="real"><Runner x={@x} y={y_of(real.level_at(time))} edge={0.0}/></g>
}

view Runner(x: F64, y: F64, edge: F64) {
  if y < floor_y { <path class="sightline" d="M {x} {y} H {edge}"/> }
  <circle class="runner" cx={x} cy={y} r="7"/>
}
