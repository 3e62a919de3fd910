// The race as a table, for checking sums and for anyone who can't see the chart.
import fields
import extra/data_table
import widgets/dialog
import ../rules/morning { Second, clock_text }
import ../state/game
import ../state/pad
import ../state/preferences
import ../state/race
import ./words { meters_text }

const interval = 20 * 60

data Reading { time: Text, drawn: Text, left: Text, real: Text, yours: Text }
Reading is fields.Fields

fn reading_at(time: Second) -> Reading {
  water = preferences.unit.tally(game.real.water_at(time))
  Reading {
    time: clock_text(time),
    drawn: water.drawn.with_commas(),
    left: water.remaining.with_commas(),
    real: meters_text(game.real.level_at(time)),
    yours: if pad.drawing.is_blank() { "–" } else { meters_text(pad.sketched.level_at(time)) },
  }
}

fn column(field: Str, label: Str) -> data_table.Column {
  data_table.column(field, label, sortable: false, numeric: true)
}

var is_open = false

pub fn open() { @is_open = true }

// Back can change the tower under the dialog, which mustn't give away that one's answer.
task close_unless_reviewing {
  run while race.phase != :reviewing

  @is_open = false
}

pub view Figures() {
  if @is_open { <FiguresDialog on.close={@is_open = false}/> }
}

view FiguresDialog(on.close) {
  live readings = List.filled_by(morning.length / interval + 1, i => reading_at(i * interval))
  live columns = [
    column("time", "Time"),
    column("drawn", "{preferences.unit.title} drawn"),
    column("left", "{preferences.unit.title} left"),
    column("real", "Real"),
    column("yours", "Yours"),
  ]
  live table = data_table.table(@readings, reading => reading.time, @columns, is_paged: false)

  <dialog.Dialog class="figures" aria-labelledby="figures-title" on.close={on.close()}>
    <h2 id="figures-title" tabindex="-1" autofocus>"The morning in numbers"</h2>
    <data_table.Table table={@table} label="The morning in numbers" cards={false}/>
    <footer><button class="primary" on.click={on.close()}>"Close"</button></footer>
  </dialog.Dialog>
}
