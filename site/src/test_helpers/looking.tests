// Looking at the colors in the page's picture.
import math { tau }
import shading { Vec2, vec2 }
import test_tabs { BrowserTab, css, wait }
import ./maze_one { post }
import ./tabs { redraw, viewport_of }

pub data Seen { r: Int, g: Int, b: Int }

// The color at a place in the world.
pub fn look(tab: BrowserTab, place: Vec2) -> Seen {
  point = viewport_of(tab).to_window(place)
  color = tab.color_at(css("canvas"), F64(point.x), F64(point.y))
  Seen { r: color.r, g: color.g, b: color.b }
}

// The color on a ring round a place, at an hour of a clock that hangs upright in the window.
pub fn look_at_hour(tab: BrowserTab, place: Vec2, radius: F32, hour: F32) -> Seen {
  (viewport, angle) = (viewport_of(tab), hour / 12 * tau)
  point = viewport.to_window(place) + vec2(angle.sin(), -angle.cos()) * (radius * viewport.scale())
  look(tab, viewport.to_world(point))
}

// The doors of maze 1 that have a dial, in a game that's paused at least five seconds after a turn.
// An arm is partly coral too, but can't cross both of these places.
pub fn lit_doors(tab: BrowserTab) -> List<Int> {
  wait(500ms)
  redraw(tab)
  List
    .filled_by(8, k => k + 1)
    .filter(
      number => [F32(0.5), 3].all(hour => look_at_hour(tab, post(number), 0.17, hour).is_coral())
    )
}

pub fn Seen.is_sand(self) -> Bool {
  50 < @r < 130 and (@r - @g).abs() < 20 and (@r - @b).abs() < 20
}

pub fn Seen.is_moss(self) -> Bool { @g > @r + 5 and @g < 140 }

pub fn Seen.is_rust(self) -> Bool { @r > @g + 40 and @r > @b + 40 and @g < 130 }

pub fn Seen.is_cyan(self) -> Bool { @g > 170 and @b > 170 and @r < @g - 50 }

pub fn Seen.is_white(self) -> Bool { min(@r, min(@g, @b)) > 190 }

pub fn Seen.is_gold(self) -> Bool { @r > 140 and @r > @g > @b + 25 }

pub fn Seen.is_violet(self) -> Bool { @b > @g + 70 and @b > @r > @g + 15 }

pub fn Seen.is_lilac(self) -> Bool { @b > 170 and @b > @r > @g > 140 }

pub fn Seen.is_coral(self) -> Bool { @r > 220 and @g < 160 and @b < 160 }

pub fn Seen.is_mint(self) -> Bool { @g > 200 and @g > @b > @r + 20 }

pub fn Seen.is_pink(self) -> Bool { @r > 120 and @r > @b > @g }
