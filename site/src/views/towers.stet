// The pictures on either side of the chart.
import ../state/game
import ../state/race
import ./scale { picture_height, y_of }
import ./tank_picture { TankPicture }
import ./town { Town }

const half_width = 160.0

pub view RealTower() {
  live level = game.real.level_at(race.time)

  <Scene class="real" label="The real tower">
    if race.phase != :sketching {
      <path class="sightline" d="M 0 {y_of(@level)} H {half_width}"/>
    }
    <TankPicture shown={game.real} level={@level} name="real"/>
  </Scene>
}

view Scene(label: Str, children: view(), ...svg) {
  live demand = game.real.demand

  <svg
    ...
    viewBox="{-half_width} 0 {2.0 * half_width} {picture_height}"
    role="img"
    aria-label={label}
  >
    <Town
      drawn={@demand.drawn_by(race.time)}
      is_rushing={@demand.rate_at(race.time) > @demand.usual}
    />
    children()
  </svg>
}
