// The pictures on either side of the chart.
import ../rules/tank { Level }
import ../rules/tower { Tower }
import ../state/game
import ../state/pad
import ../state/race
import ../state/tip
import ./gauge { Gauge, IdleGauge }
import ./scale { brim_y, floor_y, picture_height, pixels_per_meter, y_of }
import ./tank_picture { Outline, TankPicture }
import ./town { Town }

const half_width = 160.0

pub view RealTower() {
  live level = game.real.level_at(race.time)

  <div class="real plot">
    <Scene label="The real tower" is_flowing={true}>
      if race.phase != :sketching { <Sightline level={@level} edge={half_width}/> }
      <TankPicture shown={game.real} level={@level} name="real"/>
      <Ruler/>
      if tip.point is some(point) { <Probe level={point.level}/> }
    </Scene>
    if tip.point is some(point) {
      <Gauge title="At your pen" shown={game.real} level={point.level}/>
    } else {
      <Gauge title="The real tower" shown={game.real} level={@level}/>
    }
  </div>
}

pub view YourTower() {
  <div class="yours plot">
    match pad.built {
      none => {
        <Scene label="No tower fits your curve" is_flowing={false}>
          <Site heading="×" lines={["No tower fits a curve", "that doesn't fall", "all the way."]}/>
        </Scene>
        <IdleGauge title="Your tower" note="Can't be built"/>
      }
      some(built) if race.phase != :sketching and not pad.drawing.is_blank() => {
        <BuiltTower built={built}/>
      }
      else => {
        <Scene label="An empty building site" is_flowing={false}>
          <Site
            heading="?"
            lines={["Race, and the tower", "that your curve describes", "is built here."]}
          />
        </Scene>
        <IdleGauge title="Your tower" note="Not built yet"/>
      }
    }
  </div>
}

view BuiltTower(built: Tower) {
  live level = built.level_at(race.time)
  live widest = built.widest_radius()

  <Scene label="The tower that your curve describes" is_flowing={true}>
    <Sightline level={@level} edge={-half_width}/>
    <g class="rising"><TankPicture shown={built} level={@level} name="yours"/></g>
    <Outline shown={game.real}/>
    if @widest * pixels_per_meter > half_width {
      <text class="too-wide" x="152" y="24">"↔ {(2.0 * @widest).to_fixed(0)} m wide!"</text>
    }
  </Scene>
  <Gauge title="Your tower" shown={built} level={@level}/>
}

view Sightline(level: Level, edge: F64) {
  if level > 0 { <path class="sightline" d="M 0 {y_of(level)} H {edge}"/> }
}

// This shows only on a phone, where the chart's own scale isn't beside the tower.
view Ruler() {
  <g class="ruler">
    for meters in 0..=12 by 2 {
      <text x={half_width - 2.0} y={y_of(meters * 1000)}>{meters}</text>
    }
  </g>
}

// A hoop round the real tank, at the height of the pen.
view Probe(level: Level) {
  live radius = game.real.surface_at(level).outer_radius * pixels_per_meter

  <path class="probe" d="M {@radius} {y_of(level)} H {half_width}"/>
  <ellipse class="hoop" cy={y_of(level)} rx={@radius} ry={@radius * tank_picture.tilt}/>
}

// Scaffolding with a sign on it, where no tank stands.
view Site(heading: Str, lines: [Str]) {
  live stories = List.filled_by(6, i => "M -54 {brim_y + F64(i) * 64.0} h 108 l -108 64").join(" ")

  <path
    class="scaffold"
    d="M -54 {floor_y} V {brim_y - 12.0} M 54 {floor_y} V {brim_y - 12.0} {@stories}"
  />
  <g class="sign">
    <rect x="-126" y="164" width="252" height="156" rx="10"/>
    <text class="large" y="218">{heading}</text>
    for i, line in lines key i { <text y={250 + i * 24}>{line}</text> }
  </g>
}

view Scene(label: Str, is_flowing: Bool, children: view()) {
  live demand = game.real.demand
  live time = if is_flowing { race.time } else { 0 }

  <svg
    class="scene"
    viewBox="{-half_width} 0 {2.0 * half_width} {picture_height}"
    role="img"
    aria-label={label}
  >
    <Town drawn={@demand.drawn_by(@time)} is_rushing={@demand.rate_at(@time) > @demand.usual}/>
    children()
  </svg>
}
