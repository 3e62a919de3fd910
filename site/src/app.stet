import widgets/tabs
import ./views/brief { Brief }
import ./views/controls { Controls }
import ./views/round_tabs { RoundTabs }
import ./views/stage { Stage }

view Page() {
  <main>
    <header>
      <h1>"Draw the Falling Level"</h1>
      <RoundTabs/>
    </header>
    <tabs.Panel id="rounds" class="round">
      <Brief/>
      <Stage/>
      <Controls/>
    </tabs.Panel>
  </main>
}
