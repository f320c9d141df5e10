// Real time, by the browser's stamps on its events and frames. A busy page may hear of an event
// long after its stamp.
import browser

// The time since the page was loaded.
pub fn time_of(stamp: F64) -> Duration {
  Duration.from_float_seconds(stamp / 1000.0) else panic("a time stamp is a small number")
}

// This event is never sent. It's only made to read the clock that stamps the others.
pub fn now() -> Duration { time_of(Event("now").time_stamp) }
