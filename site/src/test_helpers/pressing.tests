// Pressing the page, with the mouse or a finger.
import shading { Vec2, vec2 }
import test_tabs { BrowserTab, css, wait }
import ../scene/layout { Viewport }
import ./tabs { wide }

// Presses a place and drags to another, without releasing.
pub fn drag(tab: BrowserTab, from: Vec2, to: Vec2) {
  point_at(tab, from)
  tab.pointer_down()
  point_at(tab, to)
}

pub fn click_at(tab: BrowserTab, place: Vec2) {
  point_at(tab, place)
  tab.pointer_down()
  tab.pointer_up()
}

pub type Pointer = mouse | finger

// `point` is in the window, and has to be on the maze.
pub fn Pointer.land(self, tab: BrowserTab, point: Vec2) {
  if self == :finger {
    return tab.finger_down(css("canvas"), F64(point.x), F64(point.y))
  }

  tab.point_at(css("canvas"), F64(point.x), F64(point.y))
  tab.pointer_down()
}

pub fn Pointer.slide(self, tab: BrowserTab, point: Vec2) {
  (x, y) = (F64(point.x), F64(point.y))
  if self == :finger {
    tab.finger_move(css("canvas"), x, y)
  } else {
    tab.point_at(css("canvas"), x, y)
  }
}

pub fn Pointer.lift(self, tab: BrowserTab) {
  if self == :finger { tab.finger_up() } else { tab.pointer_up() }
}

pub fn Pointer.click(self, tab: BrowserTab, target: Str) {
  if self == :finger { tab.tap(target) } else { tab.click(target) }
}

// The first click has to close a dialog, so that the second lands on the maze.
pub fn Pointer.double_click(self, tab: BrowserTab, button: Str) {
  point = middle_of(tab, button)
  @click(tab, button)
  wait(150ms)
  @land(tab, point)
  @lift(tab)
}

pub fn middle_of(tab: BrowserTab, target: Str) -> Vec2 {
  box = tab.bounding_box(target)
  vec2(F32(box.x + box.width / 2.0), F32(box.y + box.height / 2.0))
}

pub fn point_at(tab: BrowserTab, place: Vec2, viewport: Viewport = wide) {
  point = viewport.to_window(place)
  tab.point_at(css("canvas"), F64(point.x), F64(point.y))
}

// A finger often slips by a few pixels before it's lifted.
pub fn touch(tab: BrowserTab, place: Vec2, slip: F64 = 0.0, viewport: Viewport = wide) {
  point = viewport.to_window(place).to_f64()
  tab.finger_down(css("canvas"), point.x, point.y)
  if slip > 0.0 { tab.finger_move(css("canvas"), point.x + slip, point.y) }
  tab.finger_up()
}
