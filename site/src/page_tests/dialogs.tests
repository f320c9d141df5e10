// Presses that come just as a dialog opens or closes.
import shading { vec2 }
import test_tabs { BrowserTab, css, role, wait }
import ../scene/layout { Viewport, center }
import ../test_helpers/maze_one { first_room, post, west_of }
import ../test_helpers/pressing { Pointer, finger, mouse, place_at, place_under }
import ../test_helpers/reading { heap_rooms, marked, price_tag, sparks }
import ../test_helpers/tabs { desk, open_night, open_world, tall }
import ../world { World }

with test_tabs

test "after a click on Play, a second press only moves a heap if it begins half a second later" {
  set_time_limit(10m)
  tab = open_world(viewport: desk, is_drawn: false)
  for (gap, length, left) in [(150ms, 0ms, 10), (400ms, 1s, 10), (700ms, 0ms, 0)] {
    tab.click("Nights")
    tab.click("Play night 1")
    before = heap_rooms(tab)
    wait(gap)
    mouse.press(tab, place_at(tab, 755.0, 344.0), length: length)
    expect sparks(tab) == "{left} of 20"
    expect (heap_rooms(tab) == before) == (left == 10)
  }
}

test "a double click or a double tap on the way back to a night costs nothing" {
  set_time_limit(10m)
  (pointer, viewport) = each((mouse, desk), (finger, tall))
  tab = open_night(1, viewport: viewport, is_drawn: false)
  tab.press("p")
  before = heap_rooms(tab)
  for (key, button) in [("?", "Back to the ants"), ("l", "Back")] {
    wait(600ms)
    tab.press(key)
    pointer.double_click(tab, button)
    expect sparks(tab) == "10 of 20" and heap_rooms(tab) == before
    expect price_tag(tab) == []
  }
}

// A way to leave a dialog, which `key` opens. With no button, it's a click outside the dialog.
table Exit     | key: Str | button: Str? {
  help_button  | "?"      | "Back to the ants"
  outside_help | "?"      | none
  list_button  | "l"      | "Back"
  outside_list | "l"      | none
  free_play    | "l"      | "Free play"
  play         | "l"      | "Play night 1"
}

fn Exit.take_with(self, tab: BrowserTab, pointer: Pointer) {
  tab.press(@key)
  if @button is some(button) { return pointer.click(tab, button) }
  if pointer == :finger {
    tab.finger_down(role(:dialog), -40.0, 40.0)
  } else {
    tab.point_at(role(:dialog), -40.0, 40.0)
    tab.pointer_down()
  }

  pointer.lift(tab)
}

type Gesture = drag_heap | press_lane | pick_door | pin_door

const free_room = west_of(first_room, 2)

fn Gesture.make(self, tab: BrowserTab, pointer: Pointer) {
  (lane, door) = (center(free_room), post(8))
  match self {
    :drag_heap => {
      pointer.land(tab, center(first_room))
      wait(1s)
      pointer.move_to(tab, lane)
    }
    :press_lane => pointer.land(tab, lane)
    :pick_door => pointer.land(tab, door)
    :pin_door => {
      pointer.land(tab, door)
      wait(1s)
    }
  }

  pointer.lift(tab)
}

// Says which gestures have had their effect on maze 1. To find the lit door, it pins it for a
// moment.
fn effects(tab: BrowserTab) -> List<Text> {
  var seen = List<Text>()
  if heap_rooms(tab).has(free_room) { seen.push("moved") }
  if tab.count(css(".pin")) > 0 { seen.push("pinned") }
  tab.press("h")
  if tab.count(role(:img, "Door 8 is pinned")) > 0 and seen == [] { seen.push("picked") }
  tab.press("u")
  seen
}

table effect_of(gesture: Gesture) -> Text {
  :drag_heap or :press_lane => "moved"
  :pick_door                => "picked"
  :pin_door                 => "pinned"
}

fn start_by_keys(tab: BrowserTab, button: Str) {
  wait(500ms)
  tab.press("l")
  tab.press_in(button, "enter")
}

test "however a click closes a dialog, any press on the maze does nothing for just half a second" {
  set_time_limit(20m)
  (pointer, game) = each((mouse, "Play night 1"), (finger, "Free play"))
  tab = open_world(is_drawn: false)
  tab.set_frame_rate(4)
  for k, exit in Exit.all {
    start_by_keys(tab, game)
    for gesture in Gesture.all {
      exit.take_with(tab, pointer)
      wait(499ms)
      gesture.make(tab, pointer)
      expect (exit, gesture, effects(tab)) == (exit, gesture, List<Text>())
    }

    gesture = Gesture.all[k % 4]
    exit.take_with(tab, pointer)
    wait(500ms)
    gesture.make(tab, pointer)
    expect (exit, effects(tab)) == (exit, [effect_of(gesture)])
  }
}

test "a press works at once after a key closes a dialog, or a click that closes none" {
  set_time_limit(10m)
  tab = open_world(is_drawn: false)
  tab.set_frame_rate(4)
  for way in ["escape", "enter", "keys, then escape", "pause"] {
    start_by_keys(tab, "Play night 1")
    if way == "pause" { tab.click("Pause") } else { tab.press("?") }
    if way == "keys, then escape" { tab.click(css("summary")) }
    if way != "pause" {
      tab.press(if way == "enter" { "enter" } else { "escape" })
    }

    Gesture.press_lane.make(tab, mouse)
    expect (way, effects(tab)) == (way, ["moved"])
  }

  start_by_keys(tab, "Free play")
  tab.click("New maze")
  mouse.land(tab, World(2).barriers[3].hinge)
  wait(1s)
  expect marked(tab) == [4]
}

test "keys work at once after a click closes a dialog, and a second click leaves their move alone" {
  set_time_limit(10m)
  tab = open_world(is_drawn: false)
  Exit.play.take_with(tab, mouse)
  for key in "h s left left".words() { tab.press(key) }
  Gesture.pick_door.make(tab, mouse)
  expect price_tag(tab) == ["Pay 4 sparks"] and sparks(tab) == "10 of 20"
  tab.press("enter")
  expect marked(tab) == [1] and sparks(tab) == "6 of 20"
}

test "a press that began on the maze works nothing in a dialog that opens under it" {
  set_time_limit(10m)

  // In a lower window, the help's list of keys is scrolled out of sight.
  tab = open_night(1, viewport: Viewport { size: vec2(900, 1100) }, is_drawn: false)
  for key in ["l", "?"] {
    tab.press(key)
    wait(500ms)
    (shown, controls) = (tab.screen(), tab.bounding_boxes(css("dialog :is(button, summary)")))
    for pointer in [mouse, finger] {
      for box in controls {
        tab.press("escape")
        pointer.land(tab, place_under(tab, box))
        tab.press(key)
        pointer.lift(tab)
        expect tab.screen() == shown and tab.is_focused(css("dialog [autofocus]"))
      }
    }

    tab.press("escape")
  }
}

test "a press that began on the maze doesn't work a button that slides under it" {
  set_time_limit(10m)
  tab = open_world(is_drawn: false)
  (pointer, pause) = (each(mouse, finger), tab.bounding_box("Pause"))
  tab.resize(900, 800)
  pointer.land(tab, place_under(tab, pause))
  tab.resize(900, 600)
  pointer.lift(tab)
  expect tab.attribute("Pause", "aria-pressed") == "false"
  pointer.click(tab, "Pause")
  expect tab.attribute("Pause", "aria-pressed") == "true"
}
