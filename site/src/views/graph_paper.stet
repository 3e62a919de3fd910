// The chart's grid and labels, and the town's demand along the same hours.
import ../rules/morning { Demand, clock_text }
import ../rules/units { Unit }
import ../state/preferences
import ./scale { brim_y, chart_width, floor_y, plot_left, plot_right, plot_width, x_of, y_of }
import ./words { rate_text }

const hour = 3600
const demand_floor_y = 526.0

// A rush has all the height that there is under the hours, and the usual rate is drawn to its
// scale.
const rush_height = 54.0
const line_height = 18.0

// The room that the labels take on a phone, where they're largest.
const usual_label_width = 240.0

table rush_label_width(unit: Unit) -> F64 {
  :liters  => 96.0
  :gallons => 112.0
}

pub view GraphPaper() {
  for meters in 0..=12 {
    y = y_of(meters * 1000)
    <path class="grid" class.major={meters % 2 == 0} d="M {plot_left} {y} H {plot_right}"/>
    if meters % 2 == 0 {
      <text class="meters" x={plot_left - 12.0} y={y}>{meters}</text>
    }
  }
  for time in 0..=morning.length by hour / 3 {
    <path class="grid" class.major={time % hour == 0} d="M {x_of(time)} {brim_y} V {floor_y}"/>
    if time % hour == 0 {
      <text class="hour" x={min(x_of(time), plot_right - 6.0)} y={floor_y + 24.0}>
        {clock_text(time)}
      </text>
    }
  }
  <path class="axes" d="M {plot_left} {brim_y} V {floor_y} H {plot_right}"/>
}

pub view DemandStrip(demand: Demand) {
  live height = if demand.rush is none { line_height } else { rush_height / F64(demand.factor()) }
  live top = demand_floor_y - @height

  <rect class="usual" x={plot_left} y={@top} width={plot_width} height={@height}/>
  <UsualRate
    demand={demand}
    y={if @height < line_height { @top - line_height / 2.0 } else { @top + @height / 2.0 }}
  />
  if demand.rush is some(rush) {
    (left, width) = (x_of(rush.from), x_of(rush.until) - x_of(rush.from))
    margin = rush_label_width(preferences.unit) / 2.0
    middle = (left + width / 2.0).clamp(margin, chart_width - margin)
    <rect class="rush-hours" x={left} y={brim_y} width={width} height={floor_y - brim_y}/>
    <rect
      class="rush"
      x={left}
      y={demand_floor_y - rush_height}
      width={width}
      height={rush_height}
    />
    <text class="rush-rate" x={middle} y={demand_floor_y - 32.0}>"Rush ×{demand.factor()}"</text>
    <text class="rush-rate" x={middle} y={demand_floor_y - 13.0}>
      {rate_text(demand.rate_at(rush.from), preferences.unit)}
    </text>
  }
}

// This goes on the side of the rush that has more room, and takes two lines if it has to.
view UsualRate(demand: Demand, y: F64) {
  live before = demand.rush.map(it => x_of(it.from) - plot_left) else 0.0
  live after = demand.rush.map(it => plot_right - x_of(it.until)) else plot_width
  live x = if @before > @after { plot_left + 8.0 } else { plot_right - 8.0 }
  live rate = rate_text(demand.usual, preferences.unit)

  <text class="rate" class.early={@before > @after} x={@x} y={y}>
    if max(@before, @after) < usual_label_width {
      <tspan x={@x} y={y - line_height}>"The town draws "</tspan>
      <tspan x={@x} y={y}>{@rate}</tspan>
    } else {
      "The town draws {@rate}"
    }
  </text>
}
