// A tank, cut open so that its water shows. It's drawn with its axis at x = 0.
import ../rules/tank { Level }
import ../rules/tower { Shaft, Tower }
import ./scale { brim_y, floor_y, pixels_per_meter, points_text, y_of }

// A band's corners are cut off by up to this many millimeters, so that thin bands make a slope.
const bevel = 120

// A circle, seen from a little above, is this much flatter than it's wide.
pub const tilt = 0.09

// The wall's distance from the axis, and its y, from the brim down to the floor.
fn wall_of(shown: Tower) -> List<(F64, F64)> {
  var wall = List<(F64, F64)>()
  for band in shown.tank.bands() {
    cut = min(bevel, band.thickness() / 2)
    top = if band.top.level == tank.height { tank.height } else { band.top.level - cut }
    bottom = if band.bottom.level == 0 { 0 } else { band.bottom.level + cut }
    for level in [top, bottom] {
      wall.push((shown.wall_radius(band, level) * pixels_per_meter, y_of(level)))
    }
  }

  wall
}

// A stripe down the tank, between two fractions of its radius. From -1 to 1 is all of it.
fn stripe(wall: [(F64, F64)], left: F64, right: F64) -> Text {
  down = wall.map(((x, y)) => (x * right, y))
  up = wall.reversed().map(((x, y)) => (x * left, y))
  points_text(down + up)
}

// `name` has to be unique on the page.
pub view TankPicture(shown: Tower, level: Level, name: Literal) {
  live wall = wall_of(shown)
  live outline = stripe(@wall, -1.0, 1.0)
  live surface_radius = shown.surface_at(level).outer_radius * pixels_per_meter

  <g class="tank">
    <clipPath id="inside-{name}"><polygon points={@outline}/></clipPath>
    <polygon class="glass" points={@outline}/>
    if level > 0 {
      <g clip-path="url(#inside-{name})">
        <rect class="water" x="-200" width="400" y={y_of(level)} height={floor_y - y_of(level)}/>
        <ellipse class="surface" cy={y_of(level)} rx={@surface_radius} ry={@surface_radius * tilt}/>
      </g>
    }
    <polygon class="shade" points={stripe(@wall, 0.55, 1.0)}/>
    <polygon class="shade" points={stripe(@wall, 0.82, 1.0)}/>
    <polygon class="gleam" points={stripe(@wall, -0.8, -0.62)}/>
    if shown.shaft.exists() { <ShaftPicture shaft={shown.shaft} name={name}/> }
    <polygon class="wall" points={@outline}/>
    <Roof radius={@wall[0].0}/>
  </g>
}

// Leaves out the points along an upright side. If an outline is a perfect rectangle, Chromium
// starts the dashes afresh at each point, and these are so close that the side would be solid.
fn corners_of(wall: [(F64, F64)]) -> List<(F64, F64)> {
  radii = wall.map(((x, _)) => x.round_to(2))
  var corners = List<(F64, F64)>()
  for i, point in wall {
    is_midway = 0 < i < wall.size - 1 and radii[i - 1] == radii[i] and radii[i] == radii[i + 1]
    if not is_midway { corners.push(point) }
  }

  corners
}

// Just the wall, to lay over another tower.
pub view Outline(shown: Tower) {
  <polygon class="outline" points={stripe(corners_of(wall_of(shown)), -1.0, 1.0)}/>
}

// A made tower's shaft can be narrower than the ladder.
view ShaftPicture(shaft: Shaft, name: Literal) {
  live wall: List<(F64, F64)> = [
    (shaft.brim_radius * pixels_per_meter, brim_y),
    (shaft.floor_radius * pixels_per_meter, floor_y),
  ]
  live rungs = List.filled_by(24, i => "M -6 {brim_y + 8.0 + F64(i) * 16.0} h 12").join(" ")

  <clipPath id="shaft-{name}"><polygon points={stripe(@wall, -1.0, 1.0)}/></clipPath>
  <polygon class="shaft" points={stripe(@wall, -1.0, 1.0)}/>
  <polygon class="shade" points={stripe(@wall, -1.0, -0.6)}/>
  <path
    class="ladder"
    clip-path="url(#shaft-{name})"
    d="M -6 {brim_y} V {floor_y} M 6 {brim_y} V {floor_y} {@rungs}"
  />
}

view Roof(radius: F64) {
  live eaves = radius + 6.0

  <g class="roof" transform="translate(0 {brim_y})">
    <path class="pole" d="M 0 -20 v -22"/>
    <path class="flag" d="M 0 -42 l 17 5 l -17 5 Z"/>
    <path d="M {-@eaves} 0 v -3 Q {-@eaves * 0.3} -10 0 -24 Q {@eaves * 0.3} -10 {@eaves} -3 v 3 Z"/>
  </g>
}
