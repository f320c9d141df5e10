// The card that gives a night's result.
import widgets/dialog
import ../game
import ../progress
import ../rules/night { night_count, quota }
import ../rules/results { Outcome }

fn headline(outcome: Outcome) -> Text {
  if not outcome.is_won { return "Night {outcome.number} is lost" }
  if outcome.number == night_count { return "All seven nights are won" }
  "Night {outcome.number} is won"
}

// A press that was meant for the maze mustn't dismiss it, and a late Enter mustn't press a button.
pub view DawnCard(outcome: Outcome, on.all_nights) {
  (number, wanted) = (outcome.number, quota(outcome.number))
  has_next = number < night_count and progress.results.is_open(number + 1)

  <dialog.AlertDialog id="dawn" aria-label="Dawn" on.close={on.all_nights()}>
    <h2 tabindex="-1" autofocus>{headline(outcome)}</h2>
    <p class="result" class.won={outcome.is_won}>
      <b>{outcome.delivered.with_commas()}</b>" of {wanted.with_commas()} grains delivered"
    </p>
    if outcome.is_new_best { <p class="won">"A new best!"</p> }
    if progress.is_unsaved {
      <p>
        "This browser wouldn't save your results, so they'll only last until you leave the page."
      </p>
    }
    <footer class="row">
      if has_next {
        <button class="primary" on.click={game.start_night(number + 1)}>"Next night"</button>
      }
      <button class.primary={not has_next} on.click={game.start_night(number)}>"Play again"</button>
      <button on.click={on.all_nights()}>"All nights"</button>
    </footer>
  </dialog.AlertDialog>
}
