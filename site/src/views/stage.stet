// The towers and the chart, under a sky that brightens with the morning.
import ../rules/morning
import ../state/race
import ./chart { Chart }
import ./ledger { Ledger }
import ./towers { RealTower, YourTower }

pub view Stage() {
  <div class="stage" style.--morning="{race.time * 100 / morning.length}%">
    <RealTower/>
    <div class="desk">
      <Chart/>
      <Ledger/>
    </div>
    <YourTower/>
  </div>
}
