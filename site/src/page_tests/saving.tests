// What's saved, as other windows write over it. None of this needs a GPU.
import test_tabs { open_blank_tab, open_tab, wait }
import ../test_helpers/tabs { saved_bests }

with test_tabs

// A window that's frozen doesn't hear of a save.
type Mishap = saved_over(bests: [u16; 3], is_heard: Bool) | erased | garbled | full_for_a_while

test "whatever happens to what's saved, within a second it has each best that an open window knows" (
  first: [u16; 2],
  has_second_window: Bool,
  mishaps: [Mishap; 6],
) {
  set_time_limit(10m)
  var bests = first.map(best => Int(best))
  tab = open_blank_tab()
  tab.store(:local, "nights", saved_bests(bests))
  tab.visit("/")
  if has_second_window { _ = open_tab("/") }
  for mishap in mishaps {
    match mishap {
      :saved_over(theirs, is_heard) => {
        tab.store(:local, "nights", saved_bests(theirs.map(best => Int(best))), is_heard: is_heard)
        bests = List.filled_by(3, k => max(Int(theirs[k]), bests.get(k) else 0))
      }
      :erased => tab.store(:local, "nights", none)
      :garbled => tab.store(:local, "nights", `{"bests":[700,`)
      :full_for_a_while => {
        tab.set_storage_full(true)
        tab.store(:local, "nights", none)
        wait(2s)
        tab.set_storage_full(false)
      }
    }

    wait(1s)
    expect tab.stored(:local, "nights") == saved_bests(bests)
  }
}

test "a window that has no results saves none, and leaves alone what it can't read" {
  saved = each<Str?>(none, `{"bests":[700,`)
  tab = open_blank_tab()
  tab.store(:local, "nights", saved)
  tab.visit("/")
  wait(2s)
  expect tab.stored(:local, "nights") == saved
}
