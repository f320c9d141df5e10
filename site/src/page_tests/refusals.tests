// How long the page says why it refused a move or a pin.
import test_tabs { BrowserTab, wait }
import ../test_helpers/maze_one { post }
import ../test_helpers/pressing { mouse, place_at }
import ../test_helpers/reading { marked, pin_refusal, price_tag }
import ../test_helpers/tabs { open_paused_night }

with test_tabs

const too_dear = "That takes 12 sparks, and you have 10."
const last_free_door = "The last free door can't be pinned."

fn ask_for_a_dear_move(tab: BrowserTab) {
  for key in "s left left left left left left enter".words() { tab.press(key) }
}

fn ask_for_eight_pins(tab: BrowserTab) {
  for _ in 0..8 { tab.press("h") }
}

fn reasons(tab: BrowserTab) -> List<Text> { price_tag(tab) + pin_refusal(tab) }

test "a move's reason and a pin's show together, and each for its own four seconds" {
  set_time_limit(5m)
  tab = open_paused_night()
  ask_for_a_dear_move(tab)
  expect reasons(tab) == [too_dear]
  wait(2s)
  ask_for_eight_pins(tab)
  wait(1s)
  expect reasons(tab) == [too_dear, last_free_door]
  wait(2s)
  expect reasons(tab) == [last_free_door]
  wait(2s)
  expect reasons(tab) == []
}

test "Escape ends only a move's reason, and picking the last free door ends only a pin's" {
  set_time_limit(5m)
  tab = open_paused_night()
  ask_for_a_dear_move(tab)
  ask_for_eight_pins(tab)
  tab.press("escape")
  expect reasons(tab) == [last_free_door]
  mouse.press(tab, place_at(tab, 1014.0, 424.0))
  expect reasons(tab) == [] and marked(tab) == [1, 2, 3, 4, 5, 6, 7]

  ask_for_a_dear_move(tab)
  tab.press("h")
  mouse.press(tab, post(8))
  expect reasons(tab) == [too_dear]
}

test "a new night starts with neither reason" {
  set_time_limit(5m)
  tab = open_paused_night()
  ask_for_a_dear_move(tab)
  ask_for_eight_pins(tab)
  tab.press("l")
  expect reasons(tab) == [last_free_door]
  tab.click("Play night 1")
  expect reasons(tab) == []
}
