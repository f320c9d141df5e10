// Where things are. The world's unit is the distance between neighboring rooms, and the nest is at
// its origin.
import shading { Camera2d, Vec2, vec2 }
import ../rules/digging { half_height, half_width }
import ../rules/hex { Branch, Room }

pub const row_height = 0.8660254

// How far the maze reaches from the nest, with its outer walls.
pub const maze_reach = vec2(F32(half_width) + 0.6, F32(half_height) * row_height + 0.55)

pub fn center(room: Room) -> Vec2 {
  vec2(F32(room.column) + F32(room.row) / 2, F32(room.row) * row_height)
}

pub fn heading(branch: Branch) -> Vec2 { center(branch.end()) - center(branch.room) }

pub fn along(branch: Branch, fraction: F32) -> Vec2 {
  center(branch.room) + heading(branch) * fraction
}

// The page's bars take this many pixels at the top of the window, and again at the bottom.
const bar_height = 66

// The window's size in CSS pixels. In a tall window the world's x and y are swapped, so that the
// maze stands on end. That's a mirroring, so no turn can undo it: what has to be upright on the
// screen goes through `orient`.
pub data Viewport { size: Vec2 }

pub fn Viewport.orient(self, v: Vec2) -> Vec2 {
  if @size.y > @size.x { vec2(v.y, v.x) } else { v }
}

// How many CSS pixels there are to a unit of the world.
pub fn Viewport.scale(self) -> F32 {
  fit = @orient(vec2(@size.x, max(@size.y - 2 * bar_height, @size.y / 2))) / (maze_reach * 2)
  min(fit.x, fit.y)
}

pub fn Viewport.camera(self) -> Camera2d {
  size = @orient(@size) / @scale()
  Camera2d { top_left: size * -0.5, size }
}

pub fn Viewport.to_window(self, point: Vec2) -> Vec2 { @orient(point) * @scale() + @size / 2 }

pub fn Viewport.to_world(self, point: Vec2) -> Vec2 { @orient(point - @size / 2) / @scale() }
