// The morning's clock, and the count of liters at that time.
import ../rules/morning { clock_text }
import ../state/game
import ../state/race

pub view Ledger() {
  live water = game.real.water_at(race.time)

  <div class="ledger">
    <input
      type="range"
      aria-label="Time of morning"
      aria-valuetext={clock_text(race.time)}
      min="0"
      max={morning.length / 60}
      disabled={race.phase != :reviewing}
      value={race.time / 60}
      on.input={race.wind_to(value)}
    />
    <p class="sum">
      <span class="clock">{clock_text(race.time)}</span>
      <Amount liters={@water.drawn} label="drawn"/>
      <span>"+"</span>
      <Amount liters={@water.remaining} label="left"/>
      <span>"="</span>
      <Amount liters={@water.start} label="in all"/>
    </p>
  </div>
}

view Amount(liters: Int, label: Str) {
  <span class="amount"><b>"{liters.with_commas()} L"</b>" {label}"</span>
}
