// Presses that come just as a dialog opens or closes.
import shading { vec2 }
import test_tabs { BrowserTab, css, role, wait }
import ./viewing { Pointer, desk, figures, heap_rooms, open_night, open_world, tall }

with test_tabs

test "after a click on Play, a second press only moves a heap if it begins half a second later" {
  set_time_limit(10m)
  tab = open_world(viewport: desk, is_drawn: false)
  for (gap, length, sparks) in [(150ms, 0ms, 10), (400ms, 1s, 10), (700ms, 0ms, 0)] {
    tab.click("Nights")
    tab.click("Play night 1")
    before = heap_rooms(tab, viewport: desk)
    wait(gap)
    Pointer.mouse.land(tab, vec2(755, 344))
    wait(length)
    Pointer.mouse.lift(tab)
    expect figures(tab)[3] == "{sparks} of 20"
    expect (heap_rooms(tab, viewport: desk) == before) == (sparks == 10)
  }
}

test "a double click or a double tap on the way back to a night costs nothing" {
  set_time_limit(10m)
  (pointer, viewport) = each((Pointer.mouse, desk), (Pointer.finger, tall))
  tab = open_night(1, viewport: viewport, is_drawn: false)
  tab.press("p")
  before = heap_rooms(tab, viewport: viewport)
  for (key, button) in [("?", "Back to the ants"), ("l", "Back")] {
    wait(600ms)
    tab.press(key)
    pointer.double_click(tab, button)
    expect figures(tab)[3] == "10 of 20" and heap_rooms(tab, viewport: viewport) == before
    expect tab.texts(css("#price p")) == []
  }
}
