// Moving sugar on the page, in a night.
import shading { vec2 }
import test_tabs { css, wait }
import ../scene/layout { center }
import ../test_helpers/looking { look }
import ../test_helpers/maze_one { first_room, second_room, west_of }
import ../test_helpers/pressing { finger, mouse, place_at, second_finger }
import ../test_helpers/reading { heap_rooms, marked, price_tag, sparks }
import ../test_helpers/tabs { desk, open_night, open_paused_night, redraw, wait_for_tick }

with test_tabs

const first = center(first_room)
const second = center(second_room)
const west = vec2(-1, 0)

test "a drag shows a marker and its price, and the release pays, or says why it can't" {
  set_time_limit(5m)
  tab = open_night(1)
  tab.press("p")
  mouse.drag(tab, first, first + vec2(0.1, 0))
  expect price_tag(tab) == ["Stay for free"]
  mouse.move_to(tab, first + west * 3)
  redraw(tab)
  expect price_tag(tab) == ["Pay 6 sparks"] and sparks(tab) == "10 of 20"
  expect look(tab, first + west * 3.36).is_mint() and heap_rooms(tab)[0] == first_room
  mouse.lift(tab)
  expect price_tag(tab) == []
    and sparks(tab) == "4 of 20"
    and heap_rooms(tab)[0] == west_of(first_room, 3)

  mouse.drag(tab, second, second + west * 3)
  redraw(tab)
  expect price_tag(tab) == ["6 sparks · too dear"] and look(tab, second + west * 3.36).is_coral()
  expect not look(tab, first + west * 3.36).is_mint()
  mouse.lift(tab)
  expect price_tag(tab) == ["That takes 6 sparks, and you have 4."]
  expect sparks(tab) == "4 of 20" and heap_rooms(tab)[1] == second_room
  wait(4100ms)
  expect price_tag(tab) == []

  // A refusal that's been replaced by a new marker doesn't come back.
  mouse.drag(tab, second, second + west * 3)
  mouse.lift(tab)
  for key in ["s", "escape"] { tab.press(key) }
  expect price_tag(tab) == []

  mouse.drag(tab, second, second + west * 2)
  mouse.lift(tab)
  expect sparks(tab) == "0 of 20" and heap_rooms(tab)[1] == west_of(second_room, 2)
}

test "a move that's too dear can be paid for once a scout has burst a sign" {
  set_time_limit(10m)
  tab = open_night(1)

  // The first two bursts come at ticks 1,512 and 1,593.
  wait_for_tick(tab, 1500)
  expect tab.texts(css(".prize")) == [] and sparks(tab) == "10 of 20"
  wait_for_tick(tab, 1520)
  expect tab.texts(css(".prize")) == ["+1 spark"] and sparks(tab) == "11 of 20"
  mouse.drag(tab, first, first + west * 3)
  mouse.lift(tab)
  mouse.drag(tab, second, second + west * 3)
  expect sparks(tab) == "5 of 20" and price_tag(tab) == ["6 sparks · too dear"]
  wait_for_tick(tab, 1600)
  expect sparks(tab) == "6 of 20" and price_tag(tab) == ["Pay 6 sparks"]
  mouse.lift(tab)
  expect sparks(tab) == "0 of 20" and heap_rooms(tab)[1] == west_of(second_room, 3)
}

test "Escape calls off a move by the keys, and Enter pays for it without pressing a button" {
  set_time_limit(5m)
  tab = open_night(1)
  expect tab.is_focused("Nights")
  for key in ["s", "left", "left"] { tab.press(key) }
  expect price_tag(tab) == ["Pay 4 sparks"]
  tab.press("escape")
  expect price_tag(tab) == [] and sparks(tab) == "10 of 20" and heap_rooms(tab)[0] == first_room
  for key in ["s", "left", "left"] { tab.press(key) }
  tab.key_down("enter")
  tab.key_repeat("enter")
  tab.key_up("enter")
  expect sparks(tab) == "6 of 20" and heap_rooms(tab)[0] == west_of(first_room, 2)
  expect not tab.is_visible("Seven nights")
  tab.press("enter")
  expect tab.is_visible("Seven nights")
}

test "a drag is called off by Escape, another heap, the list, the help or a canceled touch" {
  set_time_limit(5m)
  tab = open_night(1)
  for keys in ["escape", "s", "l escape", "? escape"] {
    mouse.drag(tab, first, first + west * 2)
    expect price_tag(tab) == ["Pay 4 sparks"]
    for key in keys.words() { tab.press(key) }
    mouse.move_to(tab, second + west)
    mouse.lift(tab)
    expect sparks(tab) == "10 of 20"
      and heap_rooms(tab)[0] == first_room
      and heap_rooms(tab)[1] == second_room
  }

  finger.land(tab, second + west * 2)
  expect price_tag(tab) == ["Pay 4 sparks"]
  tab.cancel_touch()
  expect price_tag(tab) == [] and sparks(tab) == "10 of 20" and heap_rooms(tab)[1] == second_room
}

test "of two fingers, only the last to land pays" {
  set_time_limit(5m)
  tab = open_night(1)
  finger.land(tab, first + west * 3)
  second_finger.land(tab, second + west)
  finger.lift(tab)
  expect sparks(tab) == "10 of 20" and price_tag(tab) == ["Pay 2 sparks"]
  second_finger.lift(tab)
  expect sparks(tab) == "8 of 20"
    and heap_rooms(tab)[0] == first_room
    and heap_rooms(tab)[1] == west_of(second_room, 1)
}

test "D, H and U leave a held move alone, but a click on a door calls it off" {
  set_time_limit(5m)
  tab = open_paused_night()
  for key in "s left left".words() { tab.press(key) }
  for key in "d h u".words() {
    expect price_tag(tab) == ["Pay 4 sparks"]
    tab.press(key)
  }

  expect price_tag(tab) == ["Pay 4 sparks"]
  tab.press("enter")
  expect sparks(tab) == "6 of 20"
  before = heap_rooms(tab)
  for key in "s left".words() { tab.press(key) }
  expect price_tag(tab) == ["Pay 2 sparks"]
  mouse.press(tab, place_at(tab, 1098.0, 664.0))
  expect price_tag(tab) == [] and sparks(tab) == "6 of 20" and heap_rooms(tab) == before

  // No dial shows yet, so this finds the lit door by pinning it.
  tab.press("h")
  expect marked(tab) == [4]
}

test "if fresh sugar falls in the marker's room, the marker says so and the release is refused" {
  set_time_limit(20m)
  tab = open_night(1, viewport: desk, is_drawn: false)
  mouse.drag(tab, place_at(tab, 1056.0, 110.0), place_at(tab, 723.0, 256.0))
  expect price_tag(tab) == ["Pay 10 sparks"]
  wait_for_tick(tab, 145 * 60)
  expect price_tag(tab) == ["10 sparks · room taken"]
  mouse.lift(tab)
  expect price_tag(tab) == ["That room is taken by another heap."] and sparks(tab) == "16 of 20"
}
