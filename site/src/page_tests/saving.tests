// The results that the browser keeps, and what other windows do to them.
import test_tabs { BrowserTab, css, open_blank_tab, open_tab, wait }
import ../rules/hex { Room }
import ../scene/layout { center }
import ../test_helpers/maze_one { first_room, post }
import ../test_helpers/playing { hold, pick, run_to }
import ../test_helpers/pressing { mouse }
import ../test_helpers/reading { card, figures, listed }
import ../test_helpers/strategy { best_door, best_move }
import ../test_helpers/tabs {
  dawn_tick, hurry_to_dawn, open_night, open_world, saved_bests, ticks_of,
}
import ../world { World }

with test_tabs

// A window that's frozen doesn't hear of a save.
type Mishap = saved_over(bests: [u16; 3], is_heard: Bool) | erased | garbled | full_for_a_while

test "whatever happens to what's saved, within a second it has each best that an open window knows" (
  first: [u16; 2],
  has_second_window: Bool,
  mishaps: [Mishap; 6],
) {
  set_time_limit(10m)
  var bests = first.map(best => Int(best))
  tab = open_blank_tab()
  tab.store(:local, "nights", saved_bests(bests))
  tab.visit("/")
  if has_second_window { _ = open_tab("/") }
  for mishap in mishaps {
    match mishap {
      :saved_over(theirs, is_heard) => {
        tab.store(:local, "nights", saved_bests(theirs.map(best => Int(best))), is_heard: is_heard)
        bests = List.filled_by(3, k => max(Int(theirs[k]), bests.get(k) else 0))
      }
      :erased => tab.store(:local, "nights", none)
      :garbled => tab.store(:local, "nights", `{"bests":[700,`)
      :full_for_a_while => {
        tab.set_storage_full(true)
        tab.store(:local, "nights", none)
        wait(2s)
        tab.set_storage_full(false)
      }
    }

    wait(1s)
    expect tab.stored(:local, "nights") == saved_bests(bests)
  }
}

test "a window that has no results saves none, and leaves alone what it can't read" {
  saved = each<Str?>(none, `{"bests":[700,`)
  tab = open_blank_tab()
  tab.store(:local, "nights", saved)
  tab.visit("/")
  wait(2s)
  expect tab.stored(:local, "nights") == saved
}

test "if what's saved can't be read, there are no results, and night 1 can be played" {
  set_time_limit(180s)
  tab = open_world(saved: `{"bests":[700,`)
  tab.press("l")
  expect listed(tab)[..2] == ["1 700 – Play", "2 850 – Locked"]
  tab.click("Play night 1")
  expect figures(tab) == ["1", "3:00", "0 of 700", "10 of 20"]
}

// ## Whole nights

// With this opening and nothing more, night 1 delivers just its quota.
fn open_for_700(tab: BrowserTab) {
  mouse.drag(tab, center(first_room), center(Room { column: 3, row: 4 }))
  mouse.lift(tab)
  mouse.press(tab, post(5))
}

test "700 wins night 1, and neither a worse try nor a reload takes that away" {
  set_time_limit(40m)
  tab = open_world(saved: saved_bests([699]))
  tab.press("l")
  tab.press_in("Play night 1", "enter")
  open_for_700(tab)
  hurry_to_dawn(tab)
  expect card(tab)[..4]
    == ["Night 1 is won", "700 of 700 grains delivered", "A new best!", "Next night"]
  tab.click("Play again")
  tab.press("f")
  hurry_to_dawn(tab)
  expect card(tab)
    == ["Night 1 is lost", "576 of 700 grains delivered", "Next night", "Play again", "All nights"]
  tab.press("escape")
  expect listed(tab)[..3] == ["1 Won 700 700 Play", "2 850 – Play", "3 1,000 – Locked"]
  tab.reload()
  wait(100ms)
  expect tab.is_visible("Drag sugar, pick doors, and keep up 240 grains a minute.")
  tab.press("l")
  expect listed(tab)[..3] == ["1 Won 700 700 Play", "2 850 – Play", "3 1,000 – Locked"]
}

test "a win that another window saves over is back within a second, beside that window's own bests" {
  set_time_limit(40m)
  (theirs, second_night) =
    each((saved_bests([576]), "2 850 – Play"), (saved_bests([576, 400]), "2 850 400 Play"))
  tab = open_night(1, is_drawn: false)
  tab.press("h")
  hurry_to_dawn(tab)
  expect card(tab)[..2] == ["Night 1 is won", "799 of 700 grains delivered"]
  tab.store(:local, "nights", theirs)
  wait(1s)
  tab.reload()
  wait(100ms)
  tab.press("l")
  expect listed(tab)[..2] == ["1 Won 700 799 Play", second_night]
}

test "if the browser won't save, play goes on, and another tab's save takes nothing away" {
  set_time_limit(40m)
  tab = open_night(1)
  tab.set_storage_full(true)
  open_for_700(tab)
  hurry_to_dawn(tab)
  expect tab.has_text(css("#dawn"), "This browser wouldn't save your results")
  tab.click("Next night")
  expect figures(tab) == ["2", "3:00", "0 of 850", "10 of 20"]
  tab.set_storage_full(false)
  tab.store(:local, "nights", saved_bests([600, 400]))
  tab.press("l")
  expect listed(tab)[..2] == ["1 Won 700 700 Play", "2 850 400 Play"]
}

// The tests' player works out its moves in a world of its own, and makes them in both.
fn play_until(tab: BrowserTab, number: Int, tick: Int) {
  var twin = World.for_night(number)
  tab.set_frame_rate(10)
  tab.press("f")
  while ticks_of(tab) < tick {
    run_to(edit twin, ticks_of(tab))
    if best_move(twin) is some((heap, room)) {
      mouse.drag(tab, center(twin.colony.sugar.heaps[heap].room), center(room))
      mouse.lift(tab)
      hold(edit twin, heap, room)
      expect twin.finish_move() is none
    }

    door = best_door(twin)
    if door != twin.colony.next_door() {
      mouse.press(tab, twin.barriers[door].hinge)
      pick(edit twin, door + 1)
    }

    wait(1s)
  }
}

test "a night that's left before dawn has no result, even if its quota was met" {
  set_time_limit(40m)
  tab = open_night(2)
  play_until(tab, 2, 170 * 60)
  expect (figures(tab)[2].cut(' ').0.replace(",", "").to_int() else 0) >= 900
  if each("free play", "reload") == "reload" {
    tab.reload()
  } else {
    tab.press("l")
    tab.click("Free play")
  }

  wait(4s)
  tab.press("l")
  expect listed(tab)[1..3] == ["2 850 – Play", "3 1,000 – Locked"]
}

test "winning night 7 says that all seven are won, and keeps what another tab saved meanwhile" {
  set_time_limit(40m)
  tab = open_night(7)
  tab.store(:local, "nights", saved_bests([2500, 2000, 2000, 2000, 2000, 2000]), is_heard: false)
  play_until(tab, 7, dawn_tick)
  expect card(tab)[0] == "All seven nights are won"
  expect card(tab)[2..] == ["A new best!", "Play again", "All nights"]
  delivered = card(tab)[1].cut(' ').0.replace(",", "").to_int() else panic("there's no result")
  expect tab.stored(:local, "nights")
    == saved_bests([2500, 2000, 2000, 2000, 2000, 2000, delivered])
}
