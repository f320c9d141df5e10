// The list of nights, from which the player picks one or goes back to free play. It's a plain
// table, since any use of extra/data_table opts out of one of the page's safety checks.
import widgets/dialog
import ../game
import ../progress
import ../rules/night { NightNumber, night_count, quota }

pub view NightList(on.close) {
  <dialog.Dialog id="nights" aria-label="Nights" on.close={on.close()}>
    <h2 tabindex="-1" autofocus>"Seven nights"</h2>
    <p>"Deliver a night's quota of grains in three minutes, and the next one opens."</p>
    <div class="scroller" role="region" aria-label="Quotas and best results" tabindex="0">
      <table aria-label="Quotas and best results">
        <thead>
          <tr>
            <th scope="col">"Night"</th>
            <th scope="col">"Quota"</th>
            <th scope="col">"Best"</th>
            <th scope="col"><span class="sr-only">"Play"</span></th>
          </tr>
        </thead>
        <tbody>
          for number in 1..=night_count { <Row number={number}/> }
        </tbody>
      </table>
    </div>
    <footer class="row">
      <button on.click={game.start_free_play()}>"Free play"</button>
      <button class="ghost end" on.click={on.close()}>"Back"</button>
    </footer>
  </dialog.Dialog>
}

view Row(number: NightNumber) {
  <tr>
    <td>
      "{number} " if progress.results.is_won(number) { <b>"Won"</b> }
    </td>
    <td>{quota(number).with_commas()}</td>
    <td>{progress.results.best(number).map(grains => grains.with_commas()) else "–"}</td>
    <td><Start number={number}/></td>
  </tr>
}

view Start(number: NightNumber) {
  if progress.results.is_open(number) {
    <button
      class="primary small"
      aria-label="Play night {number}"
      on.click={game.start_night(number)}
    >
      "Play"
    </button>
  } else {
    <span class="muted">"Locked"</span>
  }
}
