// Helpers for the tests that open the page and look at its picture.
import math { tau }
import shading { Vec2, vec2 }
import test_tabs { BrowserTab, css, open_blank_tab, role, wait }
import ./scene/layout { Viewport }
import ./world { World }

pub const wide = Viewport { size: vec2(900, 600) }
pub const tall = Viewport { size: vec2(390, 800) }

// The test's GPU is slow, so nothing is drawn but the first frames and those that `redraw` asks
// for.
pub fn open_world(viewport: Viewport = wide, saved: Str? = none) -> BrowserTab {
  tab = open_blank_tab()
  if saved is not none { tab.store(:local, "nights", saved) }
  tab.add_gpu()
  tab.resize(viewport.size.x.to_int_clamped(1, 4000), viewport.size.y.to_int_clamped(1, 4000))
  tab.visit("/")
  redraw(tab)
  tab
}

// What the browser has saved once the first nights have had these results.
pub fn saved_bests(bests: [Int]) -> Text {
  each_night = List.filled_by(7, k => bests.get(k).map(best => "{best}") else "null")
  "\{\"bests\":[{each_night.join(",")}]}"
}

// Each night before this one has been won.
pub fn open_night(number: Int, viewport: Viewport = wide) -> BrowserTab {
  won = saved_bests(List.filled(number - 1, 2000))
  tab = open_world(viewport: viewport, saved: if number > 1 { won } else { none })
  tab.click("Nights")
  tab.click("Play night {number}")
  tab
}

// The figures in the top bar.
pub fn figures(tab: BrowserTab) -> List<Text> { tab.texts(css("header dd")) }

// The rows of the list of nights, which has to be open.
pub fn listed(tab: BrowserTab) -> List<Text> { tab.texts(css("#nights tbody tr")) }

// The doors that are marked as pinned, which are numbered from 1 here, as they are for the player.
pub fn marked(tab: BrowserTab) -> List<Int> {
  List
    .filled_by(8, k => k + 1)
    .filter(number => tab.count(role(:img, "Door {number} is pinned")) > 0)
}

// Presses a place and drags to another, without releasing.
pub fn drag(tab: BrowserTab, from: Vec2, to: Vec2) {
  point_at(tab, from)
  tab.pointer_down()
  point_at(tab, to)
}

pub fn click_at(tab: BrowserTab, place: Vec2) {
  point_at(tab, place)
  tab.pointer_down()
  tab.pointer_up()
}

pub fn redraw(tab: BrowserTab) {
  tab.set_gpu_drawing(true)
  wait(50ms)
  tab.set_gpu_drawing(false)
}

// Lets some time pass in as few frames as will keep the colony at full speed.
pub fn skip(tab: BrowserTab, time: Duration) {
  tab.set_frame_rate(10)
  wait(time)
  tab.set_frame_rate(60)
  wait(100ms)
  redraw(tab)
}

pub fn ticks_of(tab: BrowserTab) -> Int {
  tab.attribute(css("canvas"), "data-ticks")?.to_int() else panic("the canvas has no tick")
}

// Fast forwards most of the way, and then goes a frame at a time.
pub fn wait_for_tick(tab: BrowserTab, tick: Int) {
  tab.set_frame_rate(10)
  tab.press("f")
  while ticks_of(tab) < tick - 300 { wait(1s) }
  tab.press("f")
  while ticks_of(tab) < tick - 40 { wait(500ms) }
  tab.set_frame_rate(60)
  while ticks_of(tab) < tick { wait(16ms) }
}

// An untouched maze always runs the same way, so a test can tell where everything ought to be by
// bringing a world of its own up to the page's tick.
pub fn twin_of(tab: BrowserTab) -> World {
  var world = World.opening()
  for _ in world.colony.ticks..ticks_of(tab) { world.step() }
  world
}

pub fn point_at(tab: BrowserTab, place: Vec2, viewport: Viewport = wide) {
  point = viewport.to_window(place)
  tab.point_at(css("canvas"), F64(point.x), F64(point.y))
}

// A finger often slips by a few pixels before it's lifted.
pub fn touch(tab: BrowserTab, place: Vec2, slip: F64 = 0.0, viewport: Viewport = wide) {
  point = viewport.to_window(place).to_f64()
  tab.finger_down(css("canvas"), point.x, point.y)
  if slip > 0.0 { tab.finger_move(css("canvas"), point.x + slip, point.y) }
  tab.finger_up()
}

pub data Seen { r: Int, g: Int, b: Int }

// The color at a place in the world.
pub fn look(tab: BrowserTab, place: Vec2, viewport: Viewport = wide) -> Seen {
  point = viewport.to_window(place)
  color = tab.color_at(css("canvas"), F64(point.x), F64(point.y))
  Seen { r: color.r, g: color.g, b: color.b }
}

// The color on a ring round a place, at an hour of a clock that hangs upright in the window.
pub fn look_at_hour(
  tab: BrowserTab,
  place: Vec2,
  radius: F32,
  hour: F32,
  viewport: Viewport,
) -> Seen {
  angle = hour / 12 * tau
  point = viewport.to_window(place) + vec2(angle.sin(), -angle.cos()) * (radius * viewport.scale())
  look(tab, viewport.to_world(point), viewport: viewport)
}

pub fn Seen.is_sand(self) -> Bool {
  50 < @r < 130 and (@r - @g).abs() < 20 and (@r - @b).abs() < 20
}

pub fn Seen.is_moss(self) -> Bool { @g > @r + 5 and @g < 140 }

pub fn Seen.is_rust(self) -> Bool { @r > @g + 40 and @r > @b + 40 and @g < 130 }

pub fn Seen.is_cyan(self) -> Bool { @g > 170 and @b > 170 and @r < @g - 50 }

pub fn Seen.is_white(self) -> Bool { min(@r, min(@g, @b)) > 190 }

pub fn Seen.is_gold(self) -> Bool { @r > 140 and @r > @g > @b + 25 }

pub fn Seen.is_violet(self) -> Bool { @b > @g + 70 and @b > @r > @g + 15 }

pub fn Seen.is_lilac(self) -> Bool { @b > 170 and @b > @r > @g > 140 }

pub fn Seen.is_coral(self) -> Bool { @r > 220 and @g < 160 and @b < 160 }

pub fn Seen.is_mint(self) -> Bool { @g > 200 and @g > @b > @r + 20 }

pub fn Seen.is_pink(self) -> Bool { @r > 120 and @r > @b > @g }
