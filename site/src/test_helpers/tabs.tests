// Opening the page in a tab, and letting its time pass.
import shading { vec2 }
import test_tabs { BrowserTab, css, open_blank_tab, wait }
import ../scene/layout { Viewport }
import ../world { World }

pub const wide = Viewport { size: vec2(900, 600) }
pub const desk = Viewport { size: vec2(1280, 800) }
pub const tall = Viewport { size: vec2(390, 800) }

// The test's GPU is slow, so nothing is drawn but the first frames and those that `redraw` asks
// for. A test that never looks at the picture can do without those too.
pub fn open_world(
  viewport: Viewport = wide,
  saved: Str? = none,
  is_drawn: Bool = true,
) -> BrowserTab {
  tab = open_blank_tab()
  if saved is not none { tab.store(:local, "nights", saved) }
  tab.add_gpu()
  tab.resize(viewport.size.x.to_int_clamped(1, 4000), viewport.size.y.to_int_clamped(1, 4000))
  tab.set_gpu_drawing(is_drawn)
  tab.visit("/")
  wait(50ms)
  tab.set_gpu_drawing(false)
  tab
}

// The canvas fills the window.
pub fn viewport_of(tab: BrowserTab) -> Viewport {
  box = tab.bounding_box(css("canvas"))
  Viewport { size: vec2(F32(box.width), F32(box.height)) }
}

// What the browser has saved once the first nights have had these results.
pub fn saved_bests(bests: [Int]) -> Text {
  each_night = List.filled_by(7, k => bests.get(k).map(best => "{best}") else "null")
  "\{\"bests\":[{each_night.join(",")}]}"
}

// Each night before this one has been won. It's started by a key, so the maze can be pressed at
// once.
pub fn open_night(number: Int, viewport: Viewport = wide, is_drawn: Bool = true) -> BrowserTab {
  won = saved_bests(List.filled(number - 1, 2000))
  tab = open_world(
    viewport: viewport,
    saved: if number > 1 { won } else { none },
    is_drawn: is_drawn,
  )
  tab.click("Nights")
  tab.press_in("Play night {number}", "enter")
  tab
}

// Night 1, paused at its start.
pub fn open_paused_night() -> BrowserTab {
  tab = open_night(1, viewport: desk, is_drawn: false)
  tab.press("p")
  tab
}

pub fn redraw(tab: BrowserTab) {
  tab.set_gpu_drawing(true)
  wait(50ms)
  tab.set_gpu_drawing(false)
}

// Lets some time pass in as few frames as will keep the colony at full speed.
pub fn skip(tab: BrowserTab, time: Duration) {
  tab.set_frame_rate(10)
  wait(time)
  tab.set_frame_rate(60)
  wait(100ms)
  redraw(tab)
}

pub fn ticks_of(tab: BrowserTab) -> Int {
  tab.attribute(css("canvas"), "data-ticks")?.to_int() else panic("the canvas has no tick")
}

// Fast forwards most of the way, and then goes a frame at a time.
pub fn wait_for_tick(tab: BrowserTab, tick: Int) {
  tab.set_frame_rate(10)
  tab.press("f")
  while ticks_of(tab) < tick - 300 { wait(1s) }
  tab.press("f")
  while ticks_of(tab) < tick - 40 { wait(500ms) }
  tab.set_frame_rate(60)
  while ticks_of(tab) < tick { wait(16ms) }
}

pub const dawn_tick = 180 * 60

// Fast forwards, which has to stop at the very last tick too.
pub fn hurry_to_dawn(tab: BrowserTab) {
  tab.set_frame_rate(10)
  tab.press("f")
  while ticks_of(tab) < dawn_tick { wait(1s) }
  expect ticks_of(tab) == dawn_tick
}

// An untouched maze always runs the same way, so a test can tell where everything ought to be by
// bringing a world of its own up to the page's tick.
pub fn twin_of(tab: BrowserTab) -> World {
  var world = World.opening()
  for _ in world.colony.ticks..ticks_of(tab) { world.step() }
  world
}
