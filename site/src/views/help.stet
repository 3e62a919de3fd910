// The rules of the game.
import widgets/dialog
import widgets/shortcuts
import ../rules/score
import ../state/commands

var is_open = false

pub fn open() { @is_open = true }

pub view Help() {
  if @is_open { <HelpDialog on.close={@is_open = false}/> }
}

view HelpDialog(on.close) {
  <dialog.Dialog class="help" aria-labelledby="help-title" on.close={on.close()}>
    <h2 id="help-title" tabindex="-1" autofocus>"How it works"</h2>
    <p>
      "The round tank is full at 6:00, and the town drinks it dry at 10:00. The same water makes a "
      "thin layer in a bulge and a thick one in a neck, so the level creeps through one and races "
      "through the other. Draw how it falls, and then race it."
    </p>
    <h3>"Your tower"</h3>
    <p>
      "Any curve that falls all the way is right for some tower, with the same water and the same "
      "town. The race builds that tower, and lays the real one's dashed outline over it. No tower "
      "can make its level rise or stand still, so such a stretch is hatched in red."
    </p>
    <h3>"The score"</h3>
    <p>
      "Half is for closeness, which is how near you stay to the real level. Half is for steepness, "
      "which is whether you fall as far as it does in each twenty minutes. How fast you draw doesn't "
      "matter. Stars come at {score.one_star}, {score.two_stars} and {score.three_stars} points. "
      "Your first race on a tower is the one that counts, so take a new tower to try for more."
    </p>
    <h3>"Liters or gallons"</h3>
    <p>
      "The Gallons switch shows the water in US gallons, at any time. A gallon is about 3.785 liters. "
      "Lengths stay in meters, and no tower or score changes. This browser keeps your choice, even "
      "through Start over."
    </p>
    <h3>"The workshop"</h3>
    <p>
      "Make a tower of your own. Drag the wall's seven handles, which each give a radius from 1.0 to "
      "4.0 m, and watch the true curve follow. You can curve the wall, add a shaft that stays 0.3 m "
      "inside it, and add a rush of up to two hours. A change stops when it meets a limit."
    </p>
    <p>
      "Play it opens your design with its answer hidden, and Copy link shares it. A made tower's stars "
      "count for no round, and its maker has seen the answer, so that score is on trust. After the "
      "race, Reshape puts it in the workshop, where Undo brings your old draft back."
    </p>
    <p>
      "You can also write a link by hand, with the radii from the floor up. Only the wall is needed: "
      <code>"?wall=3,3,2.5,1.5,2.5,3,3&curved=1&shaft=0.5,1&rush=7:00-8:00x4"</code>
    </p>
    <h3>"Your work"</h3>
    <p>
      "This browser keeps your sketches, races and stars, and the workshop's draft. If someone else is "
      "next at this computer, Start over forgets them all."
    </p>
    <h3>"Keys"</h3>
    <p>
      "On the chart, ← and → move the pen along your curve, and ↑ and ↓ bend the curve there. Hold "
      "Shift for small moves. In the workshop, Tab goes to each handle, and the arrows move it."
    </p>
    <shortcuts.Sheet commands={commands.all}/>
    <footer><button class="primary" on.click={on.close()}>"Close"</button></footer>
  </dialog.Dialog>
}
