// Switches between liters and gallons.
import ../state/preferences

pub view UnitSwitch() {
  <label class="unit-switch">
    <input
      type="checkbox"
      role="switch"
      checked={preferences.unit == :gallons}
      on.change={preferences.choose_unit(if checked { :gallons } else { :liters })}
    />
    "Gallons"
  </label>
}
