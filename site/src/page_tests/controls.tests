import shading { Vec2, vec2 }
import test_tabs { BrowserTab, css, role, wait }
import ../rules/hex { nest }
import ../scene/layout { center }
import ../test_helpers/looking { look }
import ../test_helpers/maze_one { first_room, post, west_of }
import ../test_helpers/pressing { mouse, place_at }
import ../test_helpers/reading { heap_rooms }
import ../test_helpers/tabs { desk, open_paused_night, open_world, redraw, tall, ticks_of, wide }
import ../world { World }

with test_tabs

fn ticks_in_half_a_second(tab: BrowserTab) -> Int {
  before = ticks_of(tab)
  wait(500ms)
  ticks_of(tab) - before
}

test "the colony can be hurried and paused" {
  set_time_limit(180s)
  tab = open_world()
  expect ticks_in_half_a_second(tab) == 30
  tab.click("Fast forward")
  expect ticks_in_half_a_second(tab) == 90
  tab.click("Pause")
  expect ticks_in_half_a_second(tab) == 0
  tab.press("p")
  tab.press("f")
  expect ticks_in_half_a_second(tab) == 30
}

test "a new maze starts from nothing, on ground of its own" {
  set_time_limit(180s)
  tab = open_world()

  // The ground is painted just once, and that may be before the click returns.
  tab.set_gpu_drawing(true)
  tab.click("New maze")
  redraw(tab)
  wait(500ms)
  redraw(tab)
  expect tab.texts(css("header dd")) == ["0", "0", "0:00", "0:00"]
  (first, second) = (World(1).colony, World(2).colony)
  new_lanes = second.maze.dug.keys()
    .filter(branch => second.maze.is_open(branch) and not first.maze.dug.has(branch))
  expect new_lanes[20..30].count(lane => look(tab, layout.along(lane, 0.5)).is_sand()) >= 8
  for heap in second.sugar.heaps { expect look(tab, center(heap.room)).is_white() }
}

test "the arrows carry a lifted heap across the screen, whichever way the maze stands" {
  set_time_limit(180s)
  viewport = each(wide, tall)
  tab = open_world(viewport: viewport)
  tab.press("p")
  tab.press("s")
  before = tab.bounding_boxes(css("li[data-access]"))[0]
  for _ in 0..2 { tab.press("up") }
  tab.press("escape")
  tab.press("up")
  rise = F32(before.y - tab.bounding_boxes(css("li[data-access]"))[0].y) / viewport.scale()
  expect 1.7 < rise < 2.1
}

test "in free play, a heap is still held after the help has been opened and closed" {
  set_time_limit(180s)
  tab = open_world(viewport: desk, is_drawn: false)
  for key in "p s ?".words() { tab.press(key) }
  expect tab.is_visible("Back to the ants") and heap_rooms(tab)[0] == first_room
  for key in "escape left".words() { tab.press(key) }
  expect heap_rooms(tab)[0] == west_of(first_room, 1)
}

fn cursor_at(tab: BrowserTab, place: Vec2) -> Text? {
  mouse.move_to(tab, place)
  tab.attribute(css("canvas"), "style")
}

test "the cursor shows what's under it, unless a heap is being held" {
  set_time_limit(180s)
  tab = open_paused_night()
  heap = place_at(tab, 1056.0, 110.0)
  expect cursor_at(tab, center(nest)) == "cursor: default;"
  expect cursor_at(tab, post(4)) == "cursor: pointer;"
  expect cursor_at(tab, heap) == "cursor: grab;"
  mouse.land(tab, heap)
  for place in [heap, post(4)] { expect cursor_at(tab, place) == "cursor: grabbing;" }
}

test "the help opens and closes, and the bars fit a phone" {
  set_time_limit(180s)
  tab = open_world(viewport: tall)
  expect not tab.overflows_horizontally(css("header"))
    and not tab.overflows_horizontally(css("footer"))
  tab.click("How it works")
  expect tab.is_visible("Yesterday's dead end is today's road")
  expect tab.has_text(role(:dialog), "Each of the seven lasts three minutes.")
  expect tab.has_text(role(:dialog), "Moving a heap costs 2 for each room of distance")
  expect tab.has_text(role(:dialog), "Hold a press on a door for half a second")
  expect tab.has_text(role(:dialog), "the last free door can't be pinned")
  tab.click(css("summary"))
  expect tab.texts(css(".shortcuts dt"))[1..3] == ["Pin the lit door", "Free all pinned doors"]
  expect tab.texts(css(".shortcuts dd"))[1..3] == ["H", "U"]
  tab.click("Back to the ants")
  expect not tab.is_visible("Yesterday's dead end is today's road")
}

test "the colony outlives a lost GPU, and is drawn again" {
  set_time_limit(180s)
  tab = open_world()
  tab.click("New maze")
  wait(500ms)
  tab.lose_gpu(missing_for: 1s)
  tab.set_frame_rate(2)
  tab.set_gpu_drawing(true)
  wait(4s)
  expect look(tab, center(World(2).colony.sugar.heaps[0].room)).is_white()
  expect look(tab, vec2(-0.3, 0.05)).r > 150
}
