// Pressing the page. A press on the maze is at a place in the world, whatever the window's size.
import shading { Vec2, vec2 }
import test_tabs { BoundingBox, BrowserTab, css, wait }
import ./playing { press }
import ./tabs { viewport_of }

pub type Pointer = mouse | finger | second_finger

pub const mouse = Pointer.mouse
pub const finger = Pointer.finger
pub const second_finger = Pointer.second_finger

// ## Places

// The place that's at a point in the window.
pub fn place_at(tab: BrowserTab, x: F64, y: F64) -> Vec2 {
  viewport_of(tab).to_world(vec2(F32(x), F32(y)))
}

// The place that lies under the middle of a box in the window.
pub fn place_under(tab: BrowserTab, box: BoundingBox) -> Vec2 {
  place_at(tab, box.x + box.width / 2.0, box.y + box.height / 2.0)
}

// A finger often slips by a few pixels before it's lifted.
pub fn slipped_from(tab: BrowserTab, place: Vec2) -> Vec2 {
  (x, y) = point_of(tab, place)
  place_at(tab, x + 3.0, y)
}

fn point_of(tab: BrowserTab, place: Vec2) -> (F64, F64) {
  point = viewport_of(tab).to_window(place).to_f64()
  (point.x, point.y)
}

// ## The maze

fn Pointer.finger_number(self) -> Int {
  if self == :second_finger { 2 } else { 1 }
}

pub fn Pointer.land(self, tab: BrowserTab, place: Vec2) {
  if self == :mouse {
    @move_to(tab, place)
    return tab.pointer_down()
  }

  (x, y) = point_of(tab, place)
  tab.finger_down(css("canvas"), x, y, finger: @finger_number())
}

// A finger has to have landed first.
pub fn Pointer.move_to(self, tab: BrowserTab, place: Vec2) {
  (x, y) = point_of(tab, place)
  if self == :mouse { return tab.point_at(css("canvas"), x, y) }
  tab.finger_move(css("canvas"), x, y, finger: @finger_number())
}

pub fn Pointer.lift(self, tab: BrowserTab) {
  if self == :mouse { tab.pointer_up() } else { tab.finger_up(finger: @finger_number()) }
}

// This doesn't lift the pointer.
pub fn Pointer.drag(self, tab: BrowserTab, from: Vec2, to: Vec2) {
  @land(tab, from)
  @move_to(tab, to)
}

pub fn Pointer.press(self, tab: BrowserTab, place: Vec2, length: Duration = 0s) {
  @land(tab, place)
  if length > 0s { wait(length) }
  @lift(tab)
}

// ## Buttons

pub fn Pointer.click(self, tab: BrowserTab, button: Str) {
  if self == :mouse { tab.click(button) } else { tab.tap(button) }
}

// The first click has to close a dialog, so that the second lands on the maze.
pub fn Pointer.double_click(self, tab: BrowserTab, button: Str) {
  place = place_under(tab, tab.bounding_box(button))
  @click(tab, button)
  wait(150ms)
  @press(tab, place)
}
