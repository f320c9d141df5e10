// The player's results, which the browser keeps.
import storage
import ./rules/results { Results }

live saved = storage.slot("nights", Results(), on.outside_change: catch_up())

// What's saved is only ever merged into this, so a best outlasts a save that's refused or erased.
pub var results = @saved.value

fn catch_up() { @results.merge(@saved.value) }
