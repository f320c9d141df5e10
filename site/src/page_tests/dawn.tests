// Whole nights, played on the page.
import test_tabs { BoundingBox, BrowserTab, css, wait }
import ../rules/hex { Room }
import ../scene/layout { center }
import ../test_helpers/looking { look }
import ../test_helpers/maze_one { first_room, post, second_room, west_of }
import ../test_helpers/playing { hold, pick, run_to }
import ../test_helpers/pressing { finger, mouse, place_at }
import ../test_helpers/reading { card, figures, listed, marked, sparks }
import ../test_helpers/strategy { best_door, best_move }
import ../test_helpers/tabs {
  dawn_tick, hurry_to_dawn, open_night, open_world, redraw, saved_bests, tall, ticks_of,
  wait_for_tick,
}
import ../world { World }

with test_tabs

// With this opening and nothing more, night 1 delivers just its quota.
fn open_for_700(tab: BrowserTab) {
  mouse.drag(tab, center(first_room), center(Room { column: 3, row: 4 }))
  mouse.lift(tab)
  mouse.press(tab, post(5))
}

test "left alone, night 1 is lost with 576 as the light warms, whatever else is pressed" {
  set_time_limit(40m)
  tab = open_night(1)
  moss = layout.maze_reach * 0.97
  wait_for_tick(tab, 60 * 60)
  expect figures(tab) == ["1", "2:00", "96 of 700", "15 of 20"]
  for key in ["p", "n", "p", "?", "escape"] {
    tab.press(key)
    wait(200ms)
  }

  wait_for_tick(tab, 120 * 60)
  expect sparks(tab) == "15 of 20"
  wait_for_tick(tab, 159 * 60)
  redraw(tab)
  dark = look(tab, moss)
  wait_for_tick(tab, 178 * 60)
  redraw(tab)
  warm = look(tab, moss)
  expect warm.r > dark.r * 3 / 2 and warm.b <= dark.b

  // A heap is still being held at dawn.
  mouse.drag(tab, center(second_room), center(west_of(second_room, 2)))
  expect card(tab) == [] and tab.stored(:local, "nights") is none
  wait(3s)
  mouse.lift(tab)
  tab.press("enter")
  wait(2s)
  expect ticks_of(tab) == dawn_tick and figures(tab) == ["1", "0:00", "576 of 700", "20 of 20"]
  expect card(tab)
    == ["Night 1 is lost", "576 of 700 grains delivered", "A new best!", "Play again", "All nights"]
  tab.click("All nights")
  expect listed(tab)[..2] == ["1 700 576 Play", "2 850 – Locked"]
  tab.press("escape")
  mouse.double_click(tab, "Play again")
  expect card(tab) == [] and figures(tab) == ["1", "3:00", "0 of 700", "10 of 20"]
}

test "a pin wins night 1, dawn calls off a press and stops the keys, and the next try has no pin" {
  set_time_limit(40m)
  tab = open_night(1)
  tab.press("h")
  wait_for_tick(tab, dawn_tick - 12)
  mouse.land(tab, post(5))
  expect card(tab) == []
  wait(1s)
  mouse.lift(tab)
  for key in ["h", "u"] {
    tab.press(key)
    expect marked(tab) == [1]
  }

  expect card(tab)[..2] == ["Night 1 is won", "799 of 700 grains delivered"]
  tab.click("Play again")
  expect marked(tab) == []
}

test "a finger that's on the maze at dawn does nothing to the card as it lifts, but a fresh tap does" {
  set_time_limit(40m)
  tab = open_night(1, viewport: tall, is_drawn: false)
  wait_for_tick(tab, dawn_tick - 12)
  finger.land(tab, place_at(tab, 233.0, 457.0))
  expect card(tab) == []
  wait(each(333ms, 2200ms))
  expect tab.bounding_box("Play again")
    .overlaps(BoundingBox { x: 233.0, y: 457.0, width: 1.0, height: 1.0 })
  finger.lift(tab)
  wait(100ms)
  expect tab.texts(css("#dawn h2")) == ["Night 1 is lost"] and tab.is_focused(css("#dawn h2"))
  expect card(tab)[1] == "576 of 700 grains delivered"
  tab.tap("Play again")
  expect card(tab) == [] and figures(tab) == ["1", "3:00", "0 of 700", "10 of 20"]
}

test "700 wins night 1, and neither a worse try nor a reload takes that away" {
  set_time_limit(40m)
  tab = open_world(saved: saved_bests([699]))
  tab.press("l")
  tab.press_in("Play night 1", "enter")
  open_for_700(tab)
  hurry_to_dawn(tab)
  expect card(tab)[..4]
    == ["Night 1 is won", "700 of 700 grains delivered", "A new best!", "Next night"]
  tab.click("Play again")
  tab.press("f")
  hurry_to_dawn(tab)
  expect card(tab)
    == ["Night 1 is lost", "576 of 700 grains delivered", "Next night", "Play again", "All nights"]
  tab.press("escape")
  expect listed(tab)[..3] == ["1 Won 700 700 Play", "2 850 – Play", "3 1,000 – Locked"]
  tab.reload()
  wait(100ms)
  expect tab.is_visible("Drag sugar, pick doors, and keep up 240 grains a minute.")
  tab.press("l")
  expect listed(tab)[..3] == ["1 Won 700 700 Play", "2 850 – Play", "3 1,000 – Locked"]
}

test "a win that another window saves over is back within a second, beside that window's own bests" {
  set_time_limit(40m)
  (theirs, second_night) =
    each((saved_bests([576]), "2 850 – Play"), (saved_bests([576, 400]), "2 850 400 Play"))
  tab = open_night(1, is_drawn: false)
  tab.press("h")
  hurry_to_dawn(tab)
  expect card(tab)[..2] == ["Night 1 is won", "799 of 700 grains delivered"]
  tab.store(:local, "nights", theirs)
  wait(1s)
  tab.reload()
  wait(100ms)
  tab.press("l")
  expect listed(tab)[..2] == ["1 Won 700 799 Play", second_night]
}

test "if the browser won't save, play goes on, and another tab's save takes nothing away" {
  set_time_limit(40m)
  tab = open_night(1)
  tab.set_storage_full(true)
  open_for_700(tab)
  hurry_to_dawn(tab)
  expect tab.has_text(css("#dawn"), "This browser wouldn't save your results")
  tab.click("Next night")
  expect figures(tab) == ["2", "3:00", "0 of 850", "10 of 20"]
  tab.set_storage_full(false)
  tab.store(:local, "nights", saved_bests([600, 400]))
  tab.press("l")
  expect listed(tab)[..2] == ["1 Won 700 700 Play", "2 850 400 Play"]
}

// The tests' player works out its moves in a world of its own, and makes them in both.
fn play_until(tab: BrowserTab, number: Int, tick: Int) {
  var twin = World.for_night(number)
  tab.set_frame_rate(10)
  tab.press("f")
  while ticks_of(tab) < tick {
    run_to(edit twin, ticks_of(tab))
    if best_move(twin) is some((heap, room)) {
      mouse.drag(tab, center(twin.colony.sugar.heaps[heap].room), center(room))
      mouse.lift(tab)
      hold(edit twin, heap, room)
      expect twin.release() is none
    }

    door = best_door(twin)
    if door != twin.colony.next_door() {
      mouse.press(tab, twin.barriers[door].hinge)
      pick(edit twin, door + 1)
    }

    wait(1s)
  }
}

test "a night that's left before dawn has no result, even if its quota was met" {
  set_time_limit(40m)
  tab = open_night(2)
  play_until(tab, 2, 170 * 60)
  expect (figures(tab)[2].cut(' ').0.replace(",", "").to_int() else 0) >= 900
  if each("free play", "reload") == "reload" {
    tab.reload()
  } else {
    tab.press("l")
    tab.click("Free play")
  }

  wait(4s)
  tab.press("l")
  expect listed(tab)[1..3] == ["2 850 – Play", "3 1,000 – Locked"]
}

test "winning night 7 says that all seven are won, and keeps what another tab saved meanwhile" {
  set_time_limit(40m)
  tab = open_night(7)
  tab.store(:local, "nights", saved_bests([2500, 2000, 2000, 2000, 2000, 2000]), is_heard: false)
  play_until(tab, 7, dawn_tick)
  expect card(tab)[0] == "All seven nights are won"
  expect card(tab)[2..] == ["A new best!", "Play again", "All nights"]
  delivered = card(tab)[1].cut(' ').0.replace(",", "").to_int() else panic("there's no result")
  expect tab.stored(:local, "nights")
    == saved_bests([2500, 2000, 2000, 2000, 2000, 2000, delivered])
}
