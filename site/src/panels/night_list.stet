// The list of nights, from which the player picks one or goes back to free play.
import fields
import extra/data_table
import widgets/dialog
import ../game
import ../progress
import ../rules/night { NightNumber, night_count, quota }

data Row { number: NightNumber, night: Text, quota: Text, best: Text }
Row is fields.Fields

fn row_for(number: NightNumber, best: Int?) -> Row {
  Row {
    number,
    night: "{number}",
    quota: quota(number).with_commas(),
    best: best.map(grains => grains.with_commas()) else "–",
  }
}

pub view NightList(on.close) {
  live rows = List.filled_by(night_count, k => row_for(k + 1, progress.results.best(k + 1)))
  live columns = [
    data_table.column("night", "Night", sortable: false, width: 64),
    data_table.column("quota", "Quota", sortable: false, width: 54, numeric: true),
    data_table.column("best", "Best", sortable: false, width: 54, numeric: true),
    data_table.actions_column("Play", width: 72),
  ]
  live table = data_table.table(@rows, row => row.night, @columns, is_paged: false)

  <dialog.Dialog id="nights" aria-label="Nights" on.close={on.close()}>
    <h2 tabindex="-1" autofocus>"Seven nights"</h2>
    <p>"Deliver a night's quota of grains in three minutes, and the next one opens."</p>
    <data_table.Table table={@table} label="Quotas and best results" cards={false}>
      view cell(row, field) {
        match field {
          "actions" => <Start number={row.number}/>
          "night" if progress.results.is_won(row.number) => <span>"{row.night} "<b>"Won"</b></span>
          else => "{@table.cell_text(row, field)}"
        }
      }
    </data_table.Table>
    <footer class="row">
      <button on.click={game.start_free_play()}>"Free play"</button>
      <button class="ghost end" on.click={on.close()}>"Back"</button>
    </footer>
  </dialog.Dialog>
}

view Start(number: NightNumber) {
  if progress.results.is_open(number) {
    <button
      class="primary small"
      aria-label="Play night {number}"
      on.click={game.start_night(number)}
    >
      "Play"
    </button>
  } else {
    <span class="muted">"Locked"</span>
  }
}
