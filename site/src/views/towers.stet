// The pictures on either side of the chart.
import ../state/game
import ./scale { picture_height }
import ./tank_picture { TankPicture }
import ./town { Town }

const half_width = 160.0

pub view RealTower() {
  <Scene class="real" label="The real tower">
    <TankPicture shown={game.real} level={game.real.level_at(game.time)} name="real"/>
  </Scene>
}

view Scene(label: Str, children: view(), ...svg) {
  live demand = game.real.demand

  <svg
    ...
    viewBox="{-half_width} 0 {2.0 * half_width} {picture_height}"
    role="img"
    aria-label={label}
  >
    <Town
      drawn={@demand.drawn_by(game.time)}
      is_rushing={@demand.rate_at(game.time) > @demand.usual}
    />
    children()
  </svg>
}
