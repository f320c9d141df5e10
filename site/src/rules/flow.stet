// The score: how fast sugar is coming in, and how long it has kept coming.

// Deliveries are flowing while they come to at least this many grains a minute.
pub const goal = 240

pub const history_seconds = 120
const averaged_seconds = 15

// `rates` has the grains a minute at each second of the recent past, and `totals` the grains that
// had been delivered. The streaks are in seconds.
pub type Flow {
  pub readonly rates: List<Int> = [],
  pub readonly streak: Size = 0,
  pub readonly best_streak: Size = 0,
  totals: List<Int> = [0],
}
  claim @streak <= @best_streak

pub fn Flow.new() -> Flow { Flow {} }

pub fn Flow.rate(self) -> Int { @rates.last() else 0 }

// Call this once a second.
pub fn Flow.record(edit self, delivered: Size) {
  rate = (delivered - @totals[0]) * 60 / averaged_seconds
  remember(edit @totals, delivered, averaged_seconds)
  remember(edit @rates, rate, history_seconds)
  @streak = if rate >= goal { @streak + 1 } else { 0 }
  @best_streak = max(@best_streak, @streak)
}

fn remember(edit recent: List<Int>, latest: Int, most: Size) {
  recent.push(latest)
  if recent.size > most { _ = recent.remove(0) }
}
