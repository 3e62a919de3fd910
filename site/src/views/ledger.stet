// The morning's clock, and the count of water at that time.
import ../rules/morning { clock_text }
import ../state/game
import ../state/preferences
import ../state/race
import ./words { count_text }

pub view Ledger() {
  live water = preferences.unit.tally(game.real.water_at(race.time))

  <div class="ledger">
    <input
      type="range"
      aria-label="Time of morning"
      aria-valuetext={clock_text(race.time)}
      min="0"
      max={morning.length / 60}
      disabled={race.phase != :reviewing}
      value={race.time / 60}
      on.input={race.wind_to(value)}
    />
    <p class="sum">
      <span class="clock">{clock_text(race.time)}</span>
      <Amount count={@water.drawn} label="drawn"/>
      <span>"+"</span>
      <Amount count={@water.remaining} label="left"/>
      <span>"="</span>
      <Amount count={@water.start} label="in all"/>
    </p>
  </div>
}

view Amount(count: Int, label: Str) {
  <span class="amount"><b>{count_text(count, preferences.unit)}</b>" {label}"</span>
}
