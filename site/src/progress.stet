// The player's results, which the browser keeps. This doesn't use `storage.slot`, since after a
// save has been refused, that stops hearing what other tabs save.
import json
import storage
import ./rules/results { Outcome, Results }
import ./world { World }

const key = "nights"

// What's saved is only ever merged into this, so a best outlasts a save that's refused or erased.
pub var results = load()
pub var is_unsaved = false

live other_tabs = storage.watch(key, on.outside_change: @results.merge(load()))

fn load() -> Results {
  text = Storage.get(:local, key) else return Results()
  json.try_decode<Results>(text) else Results()
}

// Returns none, and saves nothing, unless it's dawn.
pub fn record(finished: World) -> Outcome? {
  @results.merge(load())
  outcome = try finished.record_in(edit @results)
  @is_unsaved = not Storage.set(:local, key, json.encode(@results))
  outcome
}
