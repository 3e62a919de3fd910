// The workshop's fields: how the wall is joined, the shaft and the rush.
import ../rules/design { DesignRush, End, Factor, last_tick, meters, tick_text }
import ../state/workshop

// A new rush is from seven to eight.
fn choose_rush(choice: Str) {
  factor = choice.to_int().map(it => Factor(it))
  rush = workshop.plan.rush else DesignRush { from: 3, until: 6, factor: 2 }
  workshop.change(workshop.plan.with_rush(factor.map(it => DesignRush { ..rush, factor: it })))
}

fn move_rush(moved: DesignRush) { workshop.slide(workshop.plan.with_rush(moved)) }

fn nearest(exact: F64) -> Int { exact.round().to_int() else panic("a slider has ends") }

pub view Fittings() {
  <div class="fittings">
    <label>
      <input
        type="checkbox"
        checked={workshop.plan.is_curved}
        on.change={workshop.change(workshop.plan.curved(checked))}
      />
      "Curved wall"
    </label>
    for end in End.all { <ShaftSlider end={end}/> }
    <select
      aria-label="Rush"
      value={workshop.plan.rush.map(it => "{it.factor}") else "none"}
      on.change={choose_rush(value)}
    >
      <option value="none">"No rush"</option>
      for factor in 2..=5 { <option value="{factor}">"Rush ×{factor}"</option> }
    </select>
    if workshop.plan.rush is some(rush) {
      <Slider
        label="Rush starts"
        reading={tick_text(rush.from)}
        at={F64(rush.from)}
        most={F64(last_tick)}
        step={1.0}
        on.slide={move_rush(rush.starting(nearest(value)))}
      />
      <Slider
        label="Rush ends"
        reading={tick_text(rush.until)}
        at={F64(rush.until)}
        most={F64(last_tick)}
        step={1.0}
        on.slide={move_rush(rush.ending(nearest(value)))}
      />
    }
  </div>
}

view ShaftSlider(end: End) {
  live radius = meters(workshop.plan.shaft.at(end))

  <Slider
    label="Shaft at the {end.name}"
    reading="{@radius.to_fixed(1)} m"
    at={@radius}
    most={meters(design.widest_shaft)}
    step={0.1}
    on.slide={workshop.slide(workshop.plan.with_shaft(end, nearest(value * 10.0)))}
  />
}

// All that it sends while it's held is one change, and so is each key.
view Slider(label: Str, reading: Str, at: F64, most: F64, step: F64, on.slide: F64) {
  <label class="slider">
    <span>"{label} "<b>{reading}</b></span>
    <input
      type="range"
      aria-label={label}
      aria-valuetext={reading}
      min="0"
      max={most}
      step={step}
      value={at}
      on.input={on.slide(value)}
      on.pointerdown={workshop.begin_drag(event.id)}
      on.pointerup={workshop.lift(event.id)}
      on.pointercancel={workshop.lift(event.id)}
      on.keydown={workshop.end_drag()}
    />
  </label>
}
