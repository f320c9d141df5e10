// The list of nights, and the bars during a night.
import shading { vec2 }
import test_tabs { css, wait }
import ../scene/layout { Viewport, center }
import ../test_helpers/looking { look }
import ../test_helpers/pressing { mouse }
import ../test_helpers/reading { figures, listed }
import ../test_helpers/tabs {
  desk, open_night, open_world, redraw, saved_bests, ticks_of, wait_for_tick,
}
import ../world { World }

with test_tabs

test "the list has each night's quota and best, and locks those after the first that isn't won" {
  set_time_limit(180s)
  tab = open_world(viewport: Viewport { size: vec2(320, 640) }, saved: saved_bests([1395, 849]))
  tab.click("Nights")
  expect listed(tab) == [
    "1 Won 700 1,395 Play",
    "2 850 849 Play",
    "3 1,000 – Locked",
    "4 1,150 – Locked",
    "5 1,300 – Locked",
    "6 1,450 – Locked",
    "7 1,600 – Locked",
  ]
  (card, button) = (tab.bounding_box(css("#nights")), tab.bounding_box("Play night 2"))
  expect button.x + button.width < card.x + card.width <= 320.0
}

test "the list is a table with a heading for each column, and Tab goes through its buttons" {
  set_time_limit(180s)
  tab = open_world(saved: saved_bests([1395]))
  tab.press("l")
  expect tab.name_of(css("#nights table")) == "Quotas and best results"
  expect tab.texts(css("#nights th")) == ["Night", "Quota", "Best", "Play"]
  expect tab.bounding_boxes(css("#nights th")).map(box => box.width) == [64.0, 54.0, 96.0, 72.0]
  for stop in [css("#nights .scroller"), "Play night 1", "Play night 2", "Free play", "Back"] {
    tab.press("tab")
    expect tab.is_focused(stop)
  }
}

test "a night stands still under the list or the help and ignores New maze, unlike free play" {
  set_time_limit(180s)
  tab = open_night(2)
  wait(500ms)
  expect ticks_of(tab) == 30 and tab.is_disabled("New maze")
  for key in ["l", "?"] {
    tab.press(key)
    wait(500ms)
    tab.press("escape")
  }

  tab.press("n")
  wait(500ms)
  expect ticks_of(tab) == 60 and figures(tab) == ["2", "2:59", "0 of 850", "10 of 20"]

  tab.press("l")
  tab.click("Free play")
  expect ticks_of(tab) == 0 and figures(tab) == ["0", "0", "0:00", "0:00"]
  tab.press("l")
  wait(500ms)
  expect ticks_of(tab) == 30
  redraw(tab)
  for heap in World(2).colony.sugar.heaps { expect look(tab, center(heap.room)).is_white() }
}

test "a night starts unpaused, and fast forward stays on" {
  set_time_limit(180s)
  tab = open_world(viewport: desk, is_drawn: false)
  for key in "p f l".words() { tab.press(key) }
  tab.click("Play night 1")
  wait(2100ms)
  expect figures(tab)[1] == "2:54"
}

test "at five frames a second, the colony slows down with the page" {
  set_time_limit(180s)
  tab = open_world(viewport: desk, is_drawn: false)
  tab.set_frame_rate(5)
  tab.press("l")
  tab.click("Play night 1")
  wait(10100ms)
  expect figures(tab)[1] == "2:55"
}

test "in any window, a night's figures and the buttons are clear of the maze, the forecast and a crowd" {
  set_time_limit(10m)
  tab = open_night(6)

  // These two doors shut some ants in.
  for door in [7, 4] { mouse.press(tab, World(6).barriers[door].hinge) }
  wait_for_tick(tab, 36 * 60)
  tab.press("p")
  expect tab.texts(css("#crowds b")) == ["35 ants shut in"]
  for (width, height) in [(320, 640), (390, 800), (667, 375), (721, 400), (1280, 800)] {
    tab.resize(width, height)
    wait(50ms)
    viewport = Viewport { size: vec2(F32(width), F32(height)) }
    maze_top = F64(viewport.to_window(layout.maze_reach * -1).y)
    maze_bottom = F64(viewport.to_window(layout.maze_reach).y)
    (crowd, forecast) = (tab.bounding_box(css("#crowds b")), tab.bounding_box(css("#forecast")))
    expect crowd.y + crowd.height <= maze_top and forecast.y + forecast.height <= F64(height)
    boxes = tab.bounding_boxes(css("header dd"))
    expect boxes.size == 4
    for box in boxes {
      expect box.x >= 0.0 and box.x + box.width <= F64(width) and box.y + box.height <= maze_top
      expect not box.overlaps(crowd)
    }

    tools = tab.bounding_box(css(".tools"))
    expect tools.x + tools.width <= F64(width) and not tools.overlaps(forecast)
    expect min(tools.y, forecast.y) >= maze_bottom
  }
}
