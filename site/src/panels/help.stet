// What the things in the picture are: briefly in the legend, and at more length in a dialog.
import widgets/dialog
import ../rules/night { first_sparks, most_sparks, sparks_per_room }

table Sight  | label: Str   | story: Str {
  invitation | "Invitation" | "An ant that has found sugar lays gold on its way home."
  warning    | "Warning"    | "One that returns empty marks the fork. The ring shows the time left."
  worker     | "Worker"     | "It follows gold, and won't pass a sign if an unwarned way is open."
  scout      | "Scout"      | "It goes where it's told not to, and bursts the signs that are wrong."
}

pub view Legend() {
  <ul class="legend" aria-label="Legend">
    for sight in Sight.all {
      <li><i data-sight={sight.name}></i>{sight.label}</li>
    }
  </ul>
}

// Its children are the list of keys.
pub view Help(on.close, children: view()) {
  <dialog.Dialog aria-label="Help" on.close={on.close()}>
    <h2>"Yesterday's dead end is today's road"</h2>
    <div class="text">
      <ul class="sights">
        for sight in Sight.all {
          <li><i data-sight={sight.name}></i><span><b>"{sight.label}. "</b>{sight.story}</span></li>
        }
      </ul>
      <p>
        "Drag a heap to move it, or press a lane to fetch the nearest one. Press a door to have it swing next. The longer deliveries flow, the more of the garden flowers."
      </p>
      <p>
        <b>"Pins. "</b>
        "Hold a press on a door for half a second, and a blue pin keeps it as it stands, at no cost. Hold it again to send it to the back of the queue, or press it briefly to have it swing next. H pins the lit door, and U frees them all. Up to seven can have pins, but the last free door can't be pinned, since one has to turn."
      </p>
      <p>
        <b>"Nights. "</b>
        "Each of the seven lasts three minutes. Have its quota of grains in the nest at dawn, and the next one opens."
      </p>
      <p>
        <b>"Sparks. "</b>
        "A night starts with {first_sparks}, and each sign that a scout bursts gives one more, up to {most_sparks}. Moving a heap costs {sparks_per_room} for each room of distance, walls or no walls. Release it or press Enter to pay, or press Escape to call it off. Doors are free."
      </p>
      <details><summary>"Keys"</summary>children()</details>
    </div>
    <button class="primary" autofocus on.click={on.close()}>"Back to the ants"</button>
  </dialog.Dialog>
}
