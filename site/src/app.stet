import widgets/tabs
import ./views/brief { Brief }
import ./views/chart { Chart }
import ./views/controls { Controls }
import ./views/round_tabs { RoundTabs }
import ./views/towers { RealTower }

view Page() {
  <main>
    <header>
      <h1>"Draw the Falling Level"</h1>
      <RoundTabs/>
    </header>
    <tabs.Panel id="rounds" class="round">
      <Brief/>
      <div class="stage">
        <RealTower/>
        <Chart/>
      </div>
      <Controls/>
    </tabs.Panel>
  </main>
}
