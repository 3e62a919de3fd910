// The workshop's tank, with the handles that shape its wall.
import ../rules/design { Knot, knot_spacing, meters, top_knot }
import ../rules/tank
import ../rules/tower { Tower }
import ../state/workshop
import ./pointer { is_pressed }
import ./scale { picture_height, pixels_per_meter, y_of }
import ./tank_picture { TankPicture }
import ./town { Town }

const width = 320.0

// A handle moves as far as the pointer has, so it doesn't jump when it's taken by its edge.
data Grip { pointer: Int, knot: Knot, radius: Int, client_x: F64 }

var grip: Grip? = none

fn take_hold(event: PointerEvent, knot: Knot) {
  if event.button != 0 { return }
  workshop.begin_drag(event.id)
  @grip = Grip {
    pointer: event.id,
    knot,
    radius: workshop.plan.wall[knot],
    client_x: event.client_x,
  }
}

fn follow(event: PointerEvent) {
  held = @grip else return
  if held.pointer != event.id or not workshop.is_held_by(event.id) { return }
  moved = (event.client_x - held.client_x) * width / event.width / pixels_per_meter
  tenths = (moved * 10.0).round().to_int_clamped(-design.widest, design.widest)
  workshop.slide(workshop.plan.with_radius(held.knot, held.radius + tenths))
}

fn let_go(event: PointerEvent) {
  if @grip?.pointer == event.id { @grip = none }
  workshop.lift(event.id)
}

fn press_key(event: KeyEvent, knot: Knot) {
  if event.ctrl or event.alt or event.meta { return }
  wanted: Int = match event.key {
    "ArrowLeft" | "ArrowDown" => workshop.plan.wall[knot] - 1
    "ArrowRight" | "ArrowUp" => workshop.plan.wall[knot] + 1
    "Home" => design.narrowest
    "End" => design.widest
    else => return
  }

  workshop.change(workshop.plan.with_radius(knot, wanted))
  event.prevent_default()
}

pub view Lathe(real: Tower) {
  <div class="lathe real">
    <svg
      viewBox="{-width / 2.0} 0 {width} {picture_height}"
      role="group"
      aria-label="The tank, and its wall's radii"
      on.pointermove={if is_pressed(event) { follow(event) } else { let_go(event) }}
      on.pointerup={
        follow(event)
        let_go(event)
      }
      on.pointercancel={let_go(event)}
    >
      <Town drawn={0} is_rushing={false}/>
      <TankPicture shown={real} level={tank.height} name="draft"/>
      for knot in reverse 0..=top_knot { <Handle knot={knot}/> }
    </svg>
  </div>
}

// The empty `on.pointermove` makes a handle keep the pointer once it's pressed. Its moves then
// reach the picture's own handler even from outside the picture.
view Handle(knot: Knot) {
  live level = knot * knot_spacing
  live radius = meters(workshop.plan.wall[knot])

  <text class="height" x={-width / 2.0 + 3.0} y={y_of(@level)} aria-hidden="true">
    {@level / 1000}
  </text>
  <g
    class="handle"
    transform="translate({@radius * pixels_per_meter} {y_of(@level)})"
    role="slider"
    tabindex="0"
    aria-label="Wall at {@level / 1000} m"
    aria-valuemin={meters(design.narrowest)}
    aria-valuemax={meters(design.widest)}
    aria-valuenow={@radius}
    aria-valuetext="{@radius.to_fixed(1)} m"
    on.pointerdown={take_hold(event, knot)}
    on.pointermove={}
    on.keydown={press_key(event, knot)}
  >
    <rect x="-32" y="-32" width="64" height="64"/>
    <circle r="20"/>
    <text>{@radius.to_fixed(1)}</text>
  </g>
}
