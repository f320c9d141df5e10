// Keeps a press that was meant for a dialog off the maze. Times are the events' own, since a busy
// page may hear of them much later.
import browser

const double_click = 500ms

// When a pointer was last lifted from a button or a dialog, unless a key has been pressed since.
var clicked_at: Duration? = none

// The same, for the click that last closed a dialog.
var closed_at: Duration? = none

// `stamp` is an event's or a frame's, and the result is the time since the page was loaded.
pub fn time_of(stamp: F64) -> Duration {
  Duration.from_float_seconds(stamp / 1000.0) else panic("a time stamp is a small number")
}

// `controls` holds every button and dialog. A dialog keeps its keys to itself, so this hears them
// on their way in.
pub fn listen_to(controls: HTMLElement) {
  controls.on_keydown(_ => @clicked_at = none, capture: true)
}

pub fn note_lift(stamp: F64) { @clicked_at = time_of(stamp) }

pub fn note_dialog_closed() {
  if @clicked_at is not none { @closed_at = @clicked_at }
}

// Whether a press that begins then is taken for the rest of a double click on a dialog.
pub fn is_too_soon(began: Duration) -> Bool {
  @closed_at is some(closed) and began - closed < double_click
}
