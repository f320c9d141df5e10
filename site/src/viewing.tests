// Helpers for the tests that open the page and look at its picture.
import shading { Vec2, vec2 }
import test_tabs { BrowserTab, css, open_blank_tab, wait }
import ./scene/layout { Viewport }

pub const wide = Viewport { size: vec2(900, 600) }
pub const tall = Viewport { size: vec2(390, 800) }

// The test's GPU is slow, so nothing is drawn but the first frames and those that `redraw` asks
// for.
pub fn open_world(viewport: Viewport = wide) -> BrowserTab {
  tab = open_blank_tab()
  tab.add_gpu()
  tab.resize(viewport.size.x.to_int_clamped(1, 4000), viewport.size.y.to_int_clamped(1, 4000))
  tab.visit("/")
  redraw(tab)
  tab
}

pub fn redraw(tab: BrowserTab) {
  tab.set_gpu_drawing(true)
  wait(50ms)
  tab.set_gpu_drawing(false)
}

pub data Seen { r: Int, g: Int, b: Int }

// The color at a place in the world.
pub fn look(tab: BrowserTab, place: Vec2, viewport: Viewport = wide) -> Seen {
  point = viewport.to_window(place)
  color = tab.color_at(css("canvas"), F64(point.x), F64(point.y))
  Seen { r: color.r, g: color.g, b: color.b }
}

pub fn Seen.is_sand(self) -> Bool { 60 < @r < 150 and @r > @g and @r - @b < 50 }

pub fn Seen.is_moss(self) -> Bool { @g > @r + 5 and @g < 140 }
