// Keeps a press that was meant for a dialog off the maze, and one that was meant for the maze off
// the buttons. Times are the events' own, since a busy page may hear of them much later.
import browser

// `stamp` is an event's or a frame's, and the result is the time since the page was loaded.
pub fn time_of(stamp: F64) -> Duration {
  Duration.from_float_seconds(stamp / 1000.0) else panic("a time stamp is a small number")
}

// The stamp that an event would have now. The event is only made so that its clock can be read.
pub fn stamp_now() -> F64 { Event("now").time_stamp }

// `controls` holds every button and dialog. A dialog keeps its events to itself, so this hears them
// on their way in.
pub fn listen_to(controls: HTMLElement) {
  controls.on_keydown(_ => @clicked_at = none, capture: true)
  controls.on_pointerdown(event => @may_click = event.time_stamp >= @shown_at, capture: true)

  // A finger's mousedown comes as it lifts, and would move the focus.
  controls.on_mousedown(event => stop_if_stray(event), capture: true)
  controls.on_click(event => stop_if_stray(event), capture: true)
}

// ## From a dialog to the maze

const double_click = 500ms

// When a pointer was last lifted from a button or a dialog, unless a key has been pressed since.
var clicked_at: Duration? = none

// The same, for the click that last closed a dialog.
var closed_at: Duration? = none

pub fn note_lift(stamp: F64) { @clicked_at = time_of(stamp) }

pub fn note_dialog_closed() {
  if @clicked_at is not none { @closed_at = @clicked_at }
}

// Whether a press that begins then is taken for the rest of a double click on a dialog.
pub fn is_too_soon(began: Duration) -> Bool {
  @closed_at is some(closed) and began - closed < double_click
}

// ## From the maze to a button

// When a dialog last appeared, as the browser stamps its events.
var shown_at = 0.0

// A browser gives a finger's click to whatever is under it as it lifts. So a click only counts if
// its press began on the controls, and no dialog has appeared since.
var may_click = false

pub fn note_dialog_shown() {
  @shown_at = stamp_now()
  @may_click = false
}

pub fn note_lift_from_maze() { @may_click = false }

// The click that a key or a screen reader makes has no press, and its count is 0.
fn stop_if_stray(event: MouseEvent) {
  if @may_click or event.detail == 0 { return }
  event.prevent_default()
  event.stop_propagation()
}
