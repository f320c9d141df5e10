// The bar along the top, which shows how the deliveries are going.
import ../game
import ../rules/flow { goal, history_seconds }
import ../rules/night { Night, most_sparks, night_ticks, quota }
import ../rules/scent { ticks_per_second }
import ./crowds { Crowds }

pub view Score() {
  <header>
    <hgroup>
      <h1>"The No Entry Scent"</h1>
      if game.is_night {
        <p>"Spend sparks on sugar, and meet the quota by dawn."</p>
      } else {
        <p>"Drag sugar, pick doors, and keep up {goal} grains a minute."</p>
      }
      <Crowds/>
    </hgroup>
    if game.world.night is some(playing) { <NightScore playing={playing}/> } else { <Streaks/> }
  </header>
}

view Streaks() {
  <dl class.flowing={game.world.flow.streak > 0}>
    <div><dt>"Delivered"</dt><dd>{game.world.colony.sugar.delivered.with_commas()}</dd></div>
    <div><dt>"A minute"</dt><dd class="lit">{game.world.flow.rate()}</dd></div>
    <div><dt>"Flowing"</dt><dd class="lit">{clock(game.world.flow.streak)}</dd></div>
    <div><dt>"Best"</dt><dd>{clock(game.world.flow.best_streak)}</dd></div>
  </dl>
  <Graph rates={game.world.flow.rates}/>
}

view NightScore(playing: Night) {
  (delivered, wanted) = (game.world.colony.sugar.delivered, quota(playing.number))
  seconds_left = (night_ticks - game.world.colony.ticks).ceil_div(ticks_per_second)

  <dl>
    <div><dt>"Night"</dt><dd>{playing.number}</dd></div>
    <div><dt>"Dawn in"</dt><dd>{clock(seconds_left)}</dd></div>
    <div>
      <dt>"Grains"</dt>
      <dd class.gold={delivered >= wanted}>
        {delivered.with_commas()}<small>" of {wanted.with_commas()}"</small>
      </dd>
    </div>
    <div>
      <dt>"Sparks"</dt>
      <dd class.gold={not game.world.prizes.is_empty()}>
        {playing.sparks}<small>" of {most_sparks}"</small>
      </dd>
    </div>
  </dl>
}

fn clock(seconds: Int) -> Text { "{seconds / 60}:{(seconds % 60).zero_pad(2)}" }

expect clock(605) == "10:05"

// The dashed line is the goal.
view Graph(rates: [Int]) {
  top = max(rates.max() else 0, 2 * goal)

  <svg
    viewBox="0 0 {history_seconds} {top}"
    preserveAspectRatio="none"
    role="img"
    aria-label="Deliveries over the last two minutes"
  >
    <line x1="0" x2={history_seconds} y1={top - goal} y2={top - goal}/>
    <polyline points={points(rates, top)}/>
  </svg>
}

// The latest rate is at the right edge.
fn points(rates: [Int], top: Int) -> Text {
  List
    .filled_by(rates.size, k => "{history_seconds - rates.size + k + 1},{top - rates[k]}")
    .join(" ")
}

expect points([100, 400], 480) == "119,380 120,80"
