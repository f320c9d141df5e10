// Which dialog is showing. This also keeps a press that was meant for a dialog off the maze, and
// one that was meant for the maze off the buttons.
import browser
import ./rules/results { Outcome }
import ./stamps { time_of }

pub type Dialog = help | night_list | card(Outcome)

pub var showing: Dialog? = none

pub fn show(dialog: Dialog) { @showing = dialog }

pub fn close() {
  if @showing is not none and @clicked_at is not none { @closed_at = @clicked_at }
  @showing = none
}

// Its children are every button and dialog. The lift is heard by a handler, as a press on the maze
// is, since in a page test only a handler's event has the test's own time.
pub view GuardedFooter(children: view()) {
  <footer on.mount={listen_to(element)} on.pointerup={@clicked_at = time_of(event.time_stamp)}>
    children()
  </footer>
}

// A dialog keeps these events to itself, so this hears them on their way in.
fn listen_to(controls: HTMLElement) {
  controls.on_keydown(_ => @clicked_at = none, capture: true)
  controls.on_pointerdown(
    event => @may_click = time_of(event.time_stamp) >= @shown_at,
    capture: true,
  )

  // A finger's mousedown comes as it lifts, and would move the focus.
  controls.on_mousedown(event => stop_if_stray(event), capture: true)
  controls.on_click(event => stop_if_stray(event), capture: true)
}

pub fn listen_to_maze(maze: HTMLCanvasElement) { maze.on_pointerup(_ => @may_click = false) }

// ## From a dialog to the maze

const double_click = 500ms

// When a pointer was last lifted from a button or a dialog, unless a key has been pressed since.
var clicked_at: Duration? = none

// The same, for the click that last closed a dialog.
var closed_at: Duration? = none

// Whether a press that begins then is taken for the rest of a double click on a dialog.
pub fn is_too_soon(began: Duration) -> Bool {
  @closed_at is some(closed) and began - closed < double_click
}

// ## From the maze to a button

// When a dialog last appeared.
var shown_at = 0s

// A browser gives a finger's click to whatever is under it as it lifts. So a click only counts if
// its press began on the controls, and no dialog has appeared since.
var may_click = false

task note_each_dialog {
  run while @showing is not none
  restart on @showing

  await next_draw()
  @shown_at = stamps.now()
  @may_click = false
}

// The click that a key or a screen reader makes has no press, and its count is 0.
fn stop_if_stray(event: MouseEvent) {
  if @may_click or event.detail == 0 { return }
  event.prevent_default()
  event.stop_propagation()
}
