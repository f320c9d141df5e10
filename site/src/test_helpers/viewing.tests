// Helpers for the tests that open the page and look at its picture.
import math { tau }
import shading { Vec2, vec2 }
import test_tabs { BrowserTab, css, open_blank_tab, role, wait }
import ../rules/hex { Room }
import ../scene/layout { Viewport, center }
import ../world { World }

pub const wide = Viewport { size: vec2(900, 600) }
pub const desk = Viewport { size: vec2(1280, 800) }
pub const tall = Viewport { size: vec2(390, 800) }

// The test's GPU is slow, so nothing is drawn but the first frames and those that `redraw` asks
// for. A test that never looks at the picture can do without those too.
pub fn open_world(
  viewport: Viewport = wide,
  saved: Str? = none,
  is_drawn: Bool = true,
) -> BrowserTab {
  tab = open_blank_tab()
  if saved is not none { tab.store(:local, "nights", saved) }
  tab.add_gpu()
  tab.resize(viewport.size.x.to_int_clamped(1, 4000), viewport.size.y.to_int_clamped(1, 4000))
  tab.set_gpu_drawing(is_drawn)
  tab.visit("/")
  wait(50ms)
  tab.set_gpu_drawing(false)
  tab
}

// What the browser has saved once the first nights have had these results.
pub fn saved_bests(bests: [Int]) -> Text {
  each_night = List.filled_by(7, k => bests.get(k).map(best => "{best}") else "null")
  "\{\"bests\":[{each_night.join(",")}]}"
}

// Each night before this one has been won. It's started by a key, so the maze can be pressed at
// once.
pub fn open_night(number: Int, viewport: Viewport = wide, is_drawn: Bool = true) -> BrowserTab {
  won = saved_bests(List.filled(number - 1, 2000))
  tab = open_world(
    viewport: viewport,
    saved: if number > 1 { won } else { none },
    is_drawn: is_drawn,
  )
  tab.click("Nights")
  tab.press_in("Play night {number}", "enter")
  tab
}

// The figures in the top bar.
pub fn figures(tab: BrowserTab) -> List<Text> { tab.texts(css("header dd")) }

// The rows of the list of nights, which has to be open.
pub fn listed(tab: BrowserTab) -> List<Text> { tab.texts(css("#nights tbody tr")) }

// The doors that are marked as pinned, which are numbered from 1 here, as they are for the player.
pub fn marked(tab: BrowserTab) -> List<Int> {
  List
    .filled_by(8, k => k + 1)
    .filter(number => tab.count(role(:img, "Door {number} is pinned")) > 0)
}

// Presses a place and drags to another, without releasing.
pub fn drag(tab: BrowserTab, from: Vec2, to: Vec2) {
  point_at(tab, from)
  tab.pointer_down()
  point_at(tab, to)
}

pub fn click_at(tab: BrowserTab, place: Vec2) {
  point_at(tab, place)
  tab.pointer_down()
  tab.pointer_up()
}

pub type Pointer = mouse | finger

// `point` is in the window, and has to be on the maze.
pub fn Pointer.land(self, tab: BrowserTab, point: Vec2) {
  if self == :finger {
    return tab.finger_down(css("canvas"), F64(point.x), F64(point.y))
  }

  tab.point_at(css("canvas"), F64(point.x), F64(point.y))
  tab.pointer_down()
}

pub fn Pointer.slide(self, tab: BrowserTab, point: Vec2) {
  (x, y) = (F64(point.x), F64(point.y))
  if self == :finger {
    tab.finger_move(css("canvas"), x, y)
  } else {
    tab.point_at(css("canvas"), x, y)
  }
}

pub fn Pointer.lift(self, tab: BrowserTab) {
  if self == :finger { tab.finger_up() } else { tab.pointer_up() }
}

pub fn Pointer.click(self, tab: BrowserTab, target: Str) {
  if self == :finger { tab.tap(target) } else { tab.click(target) }
}

// The first click has to close a dialog, so that the second lands on the maze.
pub fn Pointer.double_click(self, tab: BrowserTab, button: Str) {
  point = middle_of(tab, button)
  @click(tab, button)
  wait(150ms)
  @land(tab, point)
  @lift(tab)
}

pub fn middle_of(tab: BrowserTab, target: Str) -> Vec2 {
  box = tab.bounding_box(target)
  vec2(F32(box.x + box.width / 2.0), F32(box.y + box.height / 2.0))
}

// The room that each heap is in, going by the label under it.
pub fn heap_rooms(tab: BrowserTab, viewport: Viewport = wide) -> List<Room?> {
  rooms = World(1).colony.maze.rooms()
  tab.bounding_boxes(css("li[data-access]")).map(box => {
    above = vec2(F32(box.x + box.width / 2.0), F32(box.y) - viewport.scale() * 0.36)
    rooms.min_by(room => (viewport.to_window(center(room)) - above).length())
  })
}

pub fn redraw(tab: BrowserTab) {
  tab.set_gpu_drawing(true)
  wait(50ms)
  tab.set_gpu_drawing(false)
}

// Lets some time pass in as few frames as will keep the colony at full speed.
pub fn skip(tab: BrowserTab, time: Duration) {
  tab.set_frame_rate(10)
  wait(time)
  tab.set_frame_rate(60)
  wait(100ms)
  redraw(tab)
}

pub fn ticks_of(tab: BrowserTab) -> Int {
  tab.attribute(css("canvas"), "data-ticks")?.to_int() else panic("the canvas has no tick")
}

// Fast forwards most of the way, and then goes a frame at a time.
pub fn wait_for_tick(tab: BrowserTab, tick: Int) {
  tab.set_frame_rate(10)
  tab.press("f")
  while ticks_of(tab) < tick - 300 { wait(1s) }
  tab.press("f")
  while ticks_of(tab) < tick - 40 { wait(500ms) }
  tab.set_frame_rate(60)
  while ticks_of(tab) < tick { wait(16ms) }
}

// An untouched maze always runs the same way, so a test can tell where everything ought to be by
// bringing a world of its own up to the page's tick.
pub fn twin_of(tab: BrowserTab) -> World {
  var world = World.opening()
  for _ in world.colony.ticks..ticks_of(tab) { world.step() }
  world
}

pub fn point_at(tab: BrowserTab, place: Vec2, viewport: Viewport = wide) {
  point = viewport.to_window(place)
  tab.point_at(css("canvas"), F64(point.x), F64(point.y))
}

// A finger often slips by a few pixels before it's lifted.
pub fn touch(tab: BrowserTab, place: Vec2, slip: F64 = 0.0, viewport: Viewport = wide) {
  point = viewport.to_window(place).to_f64()
  tab.finger_down(css("canvas"), point.x, point.y)
  if slip > 0.0 { tab.finger_move(css("canvas"), point.x + slip, point.y) }
  tab.finger_up()
}

pub data Seen { r: Int, g: Int, b: Int }

// The color at a place in the world.
pub fn look(tab: BrowserTab, place: Vec2, viewport: Viewport = wide) -> Seen {
  point = viewport.to_window(place)
  color = tab.color_at(css("canvas"), F64(point.x), F64(point.y))
  Seen { r: color.r, g: color.g, b: color.b }
}

// The color on a ring round a place, at an hour of a clock that hangs upright in the window.
pub fn look_at_hour(
  tab: BrowserTab,
  place: Vec2,
  radius: F32,
  hour: F32,
  viewport: Viewport,
) -> Seen {
  angle = hour / 12 * tau
  point = viewport.to_window(place) + vec2(angle.sin(), -angle.cos()) * (radius * viewport.scale())
  look(tab, viewport.to_world(point), viewport: viewport)
}

pub fn Seen.is_sand(self) -> Bool {
  50 < @r < 130 and (@r - @g).abs() < 20 and (@r - @b).abs() < 20
}

pub fn Seen.is_moss(self) -> Bool { @g > @r + 5 and @g < 140 }

pub fn Seen.is_rust(self) -> Bool { @r > @g + 40 and @r > @b + 40 and @g < 130 }

pub fn Seen.is_cyan(self) -> Bool { @g > 170 and @b > 170 and @r < @g - 50 }

pub fn Seen.is_white(self) -> Bool { min(@r, min(@g, @b)) > 190 }

pub fn Seen.is_gold(self) -> Bool { @r > 140 and @r > @g > @b + 25 }

pub fn Seen.is_violet(self) -> Bool { @b > @g + 70 and @b > @r > @g + 15 }

pub fn Seen.is_lilac(self) -> Bool { @b > 170 and @b > @r > @g > 140 }

pub fn Seen.is_coral(self) -> Bool { @r > 220 and @g < 160 and @b < 160 }

pub fn Seen.is_mint(self) -> Bool { @g > 200 and @g > @b > @r + 20 }

pub fn Seen.is_pink(self) -> Bool { @r > 120 and @r > @b > @g }
