import widgets/tabs
import ./state/game
import ./views/round_tabs { RoundTabs, brief }
import ./views/towers { RealTower }

view Page() {
  <main>
    <header>
      <h1>"Draw the Falling Level"</h1>
      <RoundTabs/>
    </header>
    <tabs.Panel id="rounds" class="round">
      <p class="brief">{brief(game.round)}</p>
      <div class="stage">
        <RealTower/>
      </div>
    </tabs.Panel>
  </main>
}
