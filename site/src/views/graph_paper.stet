// The chart's grid and labels, and the town's demand along the same hours.
import ../rules/morning { Demand, clock_text }
import ./scale { brim_y, floor_y, plot_left, plot_right, plot_width, x_of, y_of }

const hour = 3600
const demand_floor_y = 526.0

// The height of the demand's band at the usual rate.
const usual_height = 18.0

pub view GraphPaper() {
  for meters in 0..=12 {
    y = y_of(meters * 1000)
    <path class="grid" class.major={meters % 2 == 0} d="M {plot_left} {y} H {plot_right}"/>
    if meters % 2 == 0 {
      <text class="meters" x={plot_left - 12.0} y={y}>{meters}</text>
    }
  }
  for time in 0..=morning.length by hour / 3 {
    <path class="grid" class.major={time % hour == 0} d="M {x_of(time)} {brim_y} V {floor_y}"/>
    if time % hour == 0 {
      <text class="hour" x={min(x_of(time), plot_right - 6.0)} y={floor_y + 24.0}>
        {clock_text(time)}
      </text>
    }
  }
  <path class="axes" d="M {plot_left} {brim_y} V {floor_y} H {plot_right}"/>
}

pub view DemandStrip(demand: Demand) {
  live usual_top = demand_floor_y - usual_height

  <rect class="usual" x={plot_left} y={@usual_top} width={plot_width} height={usual_height}/>
  <text class="rate" x={plot_right - 8.0} y={@usual_top + usual_height / 2.0}>
    "The town draws {demand.usual.with_commas()} L/min"
  </text>
  if demand.rush is some(rush) {
    rate = demand.rate_at(rush.from)
    (left, width) = (x_of(rush.from), x_of(rush.until) - x_of(rush.from))
    height = usual_height * F64(rate) / F64(demand.usual)
    <rect class="rush-hours" x={left} y={brim_y} width={width} height={floor_y - brim_y}/>
    <rect class="rush" x={left} y={demand_floor_y - height} width={width} height={height}/>
    <text class="rush-rate" x={left + width / 2.0} y={demand_floor_y - 32.0}>
      "Rush ×{rate / demand.usual}"
    </text>
    <text class="rush-rate" x={left + width / 2.0} y={demand_floor_y - 13.0}>
      "{rate.with_commas()} L/min"
    </text>
  }
}
