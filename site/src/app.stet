import widgets/tabs
import ./views/brief { Brief }
import ./views/round_tabs { RoundTabs }
import ./views/towers { RealTower }

view Page() {
  <main>
    <header>
      <h1>"Draw the Falling Level"</h1>
      <RoundTabs/>
    </header>
    <tabs.Panel id="rounds" class="round">
      <Brief/>
      <div class="stage">
        <RealTower/>
      </div>
    </tabs.Panel>
  </main>
}
