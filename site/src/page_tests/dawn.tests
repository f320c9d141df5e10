// The end of a night: the light, the card, and what dawn calls off.
import test_tabs { BoundingBox, css, wait }
import ../scene/layout { center }
import ../test_helpers/looking { look }
import ../test_helpers/maze_one { post, second_room, west_of }
import ../test_helpers/pressing { finger, mouse, place_at }
import ../test_helpers/reading { card, figures, listed, marked, sparks }
import ../test_helpers/tabs { dawn_tick, open_night, redraw, tall, ticks_of, wait_for_tick }

with test_tabs

test "left alone, night 1 is lost with 576 as the light warms, whatever else is pressed" {
  set_time_limit(40m)
  tab = open_night(1)
  moss = layout.maze_reach * 0.97
  wait_for_tick(tab, 60 * 60)
  expect figures(tab) == ["1", "2:00", "96 of 700", "15 of 20"]
  for key in ["p", "n", "p", "?", "escape"] {
    tab.press(key)
    wait(200ms)
  }

  wait_for_tick(tab, 120 * 60)
  expect sparks(tab) == "15 of 20"
  wait_for_tick(tab, 159 * 60)
  redraw(tab)
  dark = look(tab, moss)
  wait_for_tick(tab, 178 * 60)
  redraw(tab)
  warm = look(tab, moss)
  expect warm.r > dark.r * 3 / 2 and warm.b <= dark.b

  // A heap is still being held at dawn.
  mouse.drag(tab, center(second_room), center(west_of(second_room, 2)))
  expect card(tab) == [] and tab.stored(:local, "nights") is none
  wait(3s)
  mouse.lift(tab)
  tab.press("enter")
  wait(2s)
  expect ticks_of(tab) == dawn_tick and figures(tab) == ["1", "0:00", "576 of 700", "20 of 20"]
  expect card(tab)
    == ["Night 1 is lost", "576 of 700 grains delivered", "A new best!", "Play again", "All nights"]
  tab.click("All nights")
  expect listed(tab)[..2] == ["1 700 576 Play", "2 850 – Locked"]
  tab.press("escape")
  mouse.double_click(tab, "Play again")
  expect card(tab) == [] and figures(tab) == ["1", "3:00", "0 of 700", "10 of 20"]
}

test "a pin wins night 1, dawn calls off a press and stops the keys, and the next try has no pin" {
  set_time_limit(40m)
  tab = open_night(1)
  tab.press("h")
  wait_for_tick(tab, dawn_tick - 12)
  mouse.land(tab, post(5))
  expect card(tab) == []
  wait(1s)
  mouse.lift(tab)
  for key in ["h", "u"] {
    tab.press(key)
    expect marked(tab) == [1]
  }

  expect card(tab)[..2] == ["Night 1 is won", "799 of 700 grains delivered"]
  tab.click("Play again")
  expect marked(tab) == []
}

test "a finger that's on the maze at dawn does nothing to the card as it lifts, but a fresh tap does" {
  set_time_limit(40m)
  tab = open_night(1, viewport: tall, is_drawn: false)
  wait_for_tick(tab, dawn_tick - 12)
  finger.land(tab, place_at(tab, 233.0, 457.0))
  expect card(tab) == []
  wait(each(333ms, 2200ms))
  expect tab.bounding_box("Play again")
    .overlaps(BoundingBox { x: 233.0, y: 457.0, width: 1.0, height: 1.0 })
  finger.lift(tab)
  wait(100ms)
  expect tab.texts(css("#dawn h2")) == ["Night 1 is lost"] and tab.is_focused(css("#dawn h2"))
  expect card(tab)[1] == "576 of 700 grains delivered"
  tab.tap("Play again")
  expect card(tab) == [] and figures(tab) == ["1", "3:00", "0 of 700", "10 of 20"]
}
