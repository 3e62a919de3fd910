// The ground that a tower stands on, its legs, and the houses that drink from it.
import ./scale { floor_y }

const ground_y = 516.0

// The dashes in the pipes move with the liters that are drawn, so they hurry during a rush.
pub view Town(drawn: Int, is_rushing: Bool) {
  live pipes = "M 0 {floor_y} V {ground_y + 12.0} H -140 M 0 {floor_y} V {ground_y + 12.0} H 140"

  <g class="town" class.rushing={is_rushing}>
    <path
      class="hills"
      d="M -500 {ground_y} v -46 H -170 q 50 -34 120 -4 t 120 -6 t 100 10 H 500 V {ground_y} Z"
    />
    <House x={-132.0} height={26.0} color="#f2c879"/>
    <House x={-92.0} height={36.0} color="#f4efe4"/>
    <House x={92.0} height={28.0} color="#e9a58f"/>
    <House x={132.0} height={38.0} color="#f4efe4"/>
    <rect class="ground" x="-500" y={ground_y} width="1000" height="30"/>
    <g transform="translate(0 {floor_y})">
      <path class="legs" d="M -40 4 L -56 76 M 40 4 L 56 76"/>
      <path class="braces" d="M -40 4 L 48 40 H -48 L 40 4 M -48 40 L 56 76 M 48 40 L -56 76"/>
      <rect class="deck" x="-54" width="108" height="7" rx="2"/>
    </g>
    <path class="pipe" d={@pipes}/>
    <path class="flow" d={@pipes} stroke-dashoffset={-F64(drawn) / 400.0}/>
  </g>
}

view House(x: F64, height: F64, color: Literal) {
  <g transform="translate({x} {ground_y - height})">
    <path class="steam" d="M 9 -16 q -4 -4 0 -8 t 0 -8"/>
    <rect x="-15" width="30" height={height} fill={color}/>
    <path class="house-roof" d="M -19 1 L 0 -14 L 6 -9 V -14 H 12 V -4 L 19 1 Z"/>
    <path class="windows" d="M -10 7 h 7 v 8 h -7 Z M 3 7 h 7 v 8 h -7 Z"/>
  </g>
}
