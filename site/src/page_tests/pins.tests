// Pinning doors on the page. Doors are numbered from 1 here, as they are for the player.
import shading { vec2 }
import test_tabs { BrowserTab, css, wait }
import ../panels/forecast { describe }
import ../rules/outlook
import ../scene/layout { Viewport }
import ../test_helpers/looking { lit_doors }
import ../test_helpers/maze_one { post }
import ../test_helpers/playing { rooms_of, run_to }
import ../test_helpers/pressing { finger, mouse, second_finger, slipped_from }
import ../test_helpers/reading { figures, marked, pin_refusal, sparks }
import ../test_helpers/tabs { open_night, open_world, tall, ticks_of, wait_for_tick, wide }
import ../world { World }

with test_tabs

test "H marks the lit door and lights the next, for no sparks, and the forecast follows" {
  set_time_limit(10m)
  tab = open_night(1)
  wait_for_tick(tab, 39 * 60)
  tab.press("p")
  var twin = World.for_night(1)
  run_to(edit twin, ticks_of(tab))
  effects = [2, 3].map(door => describe(outlook.forecast(twin.colony.maze, door, rooms_of(twin))))
  before = figures(tab)
  expect effects[0] != effects[1] and lit_doors(tab) == [3] and marked(tab) == []
  expect tab.texts(css("#forecast")) == ["In 6 s, the lit door will {effects[0]}."]

  tab.key_down("h")
  tab.key_repeat("h")
  tab.key_up("h")
  expect marked(tab) == [3] and lit_doors(tab) == [4] and figures(tab) == before
  expect tab.texts(css("#forecast")) == ["In 6 s, the lit door will {effects[1]}."]
}

// Door 1 is lit, and has ten seconds to wait.
fn open_on_a_phone() -> BrowserTab {
  tab = open_night(1, viewport: tall)
  wait_for_tick(tab, 5 * 60)
  tab
}

test "in fast forward, a finger pins a door after half a second, and a shorter touch picks it" {
  set_time_limit(5m)
  tab = open_on_a_phone()
  tab.press("f")
  finger.land(tab, post(4))
  wait(200ms)
  finger.move_to(tab, slipped_from(tab, post(4)))
  wait(280ms)
  expect marked(tab) == []
  wait(40ms)
  expect marked(tab) == [4]
  wait(80ms)
  finger.lift(tab)
  expect marked(tab) == [4] and lit_doors(tab) == [1]

  finger.press(tab, post(6), length: 300ms)
  expect lit_doors(tab) == [6] and marked(tab) == [4]

  finger.land(tab, post(7))
  wait(300ms)
  tab.cancel_touch()
  expect lit_doors(tab) == [6] and marked(tab) == [4]
}

test "each touch is timed from its own start, and of two fingers only the last to land counts" {
  set_time_limit(5m)
  tab = open_on_a_phone()
  tab.press("p")
  finger.land(tab, post(4))
  wait(300ms)
  second_finger.land(tab, post(6))
  wait(100ms)
  finger.lift(tab)
  wait(380ms)
  expect marked(tab) == []
  wait(40ms)
  second_finger.lift(tab)
  expect marked(tab) == [6] and lit_doors(tab) == [1]
}

test "while paused, a long press pins or frees a door just once, and a short one frees and lights it" {
  set_time_limit(5m)
  tab = open_night(1)
  wait_for_tick(tab, 5 * 60)
  tab.press("p")
  mouse.press(tab, post(3), length: 1200ms)
  expect marked(tab) == [3] and lit_doors(tab) == [1]
  tab.press("h")
  mouse.press(tab, post(1), length: 600ms)
  expect marked(tab) == [3] and lit_doors(tab) == [2]
  mouse.press(tab, post(3), length: 400ms)
  expect marked(tab) == [] and lit_doors(tab) == [3] and sparks(tab) == "10 of 20"
}

test "a press on a door is called off by sliding away, Escape, a heap, a dialog or a new maze" {
  set_time_limit(10m)
  tab = if each("night", "free play") == "night" { open_night(1) } else { open_world() }
  wait_for_tick(tab, ticks_of(tab) + 5 * 60)
  tab.press("p")
  before = lit_doors(tab)
  for keys in ["", "escape", "s escape", "s", "l escape", "? escape"] {
    for time in [100ms, 600ms] {
      mouse.land(tab, post(3))
      for key in keys.words() { tab.press(key) }
      if keys == "" { mouse.move_to(tab, post(4)) }
      wait(time)
      mouse.lift(tab)
      expect marked(tab) == []
    }
  }

  expect before.size == 1 and before != [3] and lit_doors(tab) == before
  if tab.is_disabled("New maze") { return }
  mouse.land(tab, post(3))
  tab.press("n")
  wait(600ms)
  expect marked(tab) == []
}

test "D passes over pinned doors, and a new maze, a night and free play each start with none" {
  set_time_limit(5m)
  tab = open_night(1)
  tab.press("h")
  expect marked(tab) == [1]
  tab.press("l")
  tab.click("Free play")
  expect marked(tab) == []
  wait_for_tick(tab, 5 * 60)
  for key in "p d h d h".words() { tab.press(key) }
  expect marked(tab) == [2, 3] and lit_doors(tab) == [1]
  tab.press("d")
  expect marked(tab) == [2, 3] and lit_doors(tab) == [4]

  tab.press("n")
  before = tab.screen()
  tab.press("u")
  expect marked(tab) == [] and tab.screen() == before
  for key in ["h", "l"] { tab.press(key) }
  tab.click("Play night 1")
  expect marked(tab) == []
}

const last_door_refused = "The last free door can't be pinned."

test "seven doors can be pinned, and the page says why the eighth can't, clear of the forecast" {
  set_time_limit(10m)
  viewport = each(wide, tall, Viewport { size: vec2(320, 640) })
  tab = open_night(1, viewport: viewport)
  wait_for_tick(tab, 5 * 60)
  for key in "p h h h h h h h".words() { tab.press(key) }
  expect pin_refusal(tab) == []
  for key in "h d".words() { tab.press(key) }
  effect = describe(outlook.forecast(World(1).colony.maze, 7, rooms_of(World(1))))
  expect tab.texts(css("#forecast")) == ["In 10 s, the lit door will {effect}."]
  expect pin_refusal(tab) == [last_door_refused]
  notice = tab.bounding_box(css("#pin-refusal p"))
  expect notice.x >= 0.0 and notice.x + notice.width <= F64(viewport.size.x)
  expect notice.y >= 0.0 and notice.y + notice.height <= tab.bounding_box(css("main > footer")).y

  boxes = tab.bounding_boxes(css(".pin"))
  expect boxes.size == 7 and lit_doors(tab) == [8]
  for k, box in boxes {
    middle = vec2(F32(box.x + box.width / 2.0), F32(box.y + box.height / 2.0))
    expect (middle - viewport.to_window(post(k + 1))).length() < 1 and box.width >= 20.0
  }

  // Each refusal is told of for four seconds.
  finger.press(tab, post(8), length: 600ms)
  wait(3800ms)
  expect pin_refusal(tab) == [last_door_refused] and marked(tab) == [1, 2, 3, 4, 5, 6, 7]
  wait(200ms)
  expect pin_refusal(tab) == []
}

test "once another door is freed the last one can be pinned, and then that other can't" {
  set_time_limit(5m)
  tab = open_world()
  tab.press("l")
  tab.press_in("Free play", "enter")
  wait_for_tick(tab, 5 * 60)
  for key in "p h h h h h h h h".words() { tab.press(key) }
  mouse.press(tab, post(3), length: 600ms)
  expect marked(tab) == [1, 2, 4, 5, 6, 7] and lit_doors(tab) == [8] and pin_refusal(tab) == []
  tab.press("h")
  expect marked(tab) == [1, 2, 4, 5, 6, 7, 8] and lit_doors(tab) == [3] and pin_refusal(tab) == []
  tab.press("h")
  expect marked(tab) == [1, 2, 4, 5, 6, 7, 8] and pin_refusal(tab) == [last_door_refused]
  tab.press("u")
  expect pin_refusal(tab) == [] and marked(tab) == [] and lit_doors(tab) == [3]
}
