// The player's results, which the browser keeps. This doesn't use `storage.slot`, since after a
// save has been refused, that stops hearing what other tabs save.
import json
import storage
import ./rules/results { Outcome, Results }
import ./world { World }

const key = "nights"

// What's saved is only ever merged into this, so a best outlasts a save that's refused or erased.
pub var results = load()
pub var is_unsaved = false

live other_tabs = storage.watch(key, on.outside_change: reconcile())

// Nothing tells a page that the browser will save again, or of what it missed while it was frozen.
task keep_reconciling {
  loop {
    await sleep(500ms)
    reconcile()
  }
}

// The browser has no lock on what it saves, so another tab may have saved over a better result.
// Tabs that agree save nothing, so they don't set each other off for ever.
fn reconcile() {
  saved = load()
  @results.merge(saved)
  if @results != saved or @is_unsaved { save() }
}

fn save() {
  @is_unsaved = not Storage.set(:local, key, json.encode(@results))
}

fn load() -> Results {
  text = Storage.get(:local, key) else return Results()
  json.try_decode<Results>(text) else Results()
}

// Returns none, and saves nothing, unless it's dawn.
pub fn record(finished: World) -> Outcome? {
  @results.merge(load())
  outcome = try finished.record_in(edit @results)
  save()
  outcome
}
