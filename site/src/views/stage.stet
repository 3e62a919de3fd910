// The towers and the chart, under a sky that brightens with the morning.
import ../rules/morning
import ../state/race
import ./chart { Chart }
import ./ledger { Ledger }
import ./towers { RealTower }

pub view Stage() {
  <div class="stage" style.--morning="{race.time * 100 / morning.length}%">
    <div class="sky real-tower"><RealTower/></div>
    <div class="paper"><Chart/></div>
    <div class="liters"><Ledger/></div>
  </div>
}
