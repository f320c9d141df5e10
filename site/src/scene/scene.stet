// Puts a frame together.
import browser
import graphics { Frame, Texture }
import shading { black, transparent }
import ../world { World }
import ./bodies
import ./ground { paint_ground }
import ./layout { Viewport }

// What the ground was painted for. It's painted again if any of this changes.
data Setting {
  maze_number: Int,
  viewport: Viewport,
  width: graphics.Extent,
  height: graphics.Extent,
}

// This holds all that stays on the GPU from frame to frame, so a World outlives a lost GPU.
pub type Scene { painted: (Setting, Texture)? = none }

pub fn Scene.new() -> Scene { Scene {} }

fn Scene.ground(edit self, world: World, viewport: Viewport, frame: Frame) -> Texture {
  (width, height) = (max(frame.width, frame.height), min(frame.width, frame.height))
  setting = Setting { maze_number: world.maze_number, viewport, width, height }
  if @painted is some((painted_for, texture)) and painted_for == setting { return texture }

  texture = paint_ground(world.colony.maze, viewport.camera(), width, height)
  @painted = (setting, texture)
  texture
}

pub fn Scene.draw(edit self, world: World, viewport: Viewport, canvas: HTMLCanvasElement) {
  var frame = Frame(canvas)
  backdrop = @ground(world, viewport, frame)
  picture = frame.render_to_texture(backdrop.width, backdrop.height, transparent, (edit pass) => {
    pass.camera = viewport.camera()
    pixel_size = pass.camera.size.x / F32(backdrop.width)
    pass.fill(pixel => backdrop.sample(pixel.uv).rgb())
    bodies.draw(edit pass, world.bodies, pixel_size)
  })

  frame.render_to_screen(black, (edit pass) => {
    pass.fill(pixel => picture.sample(viewport.orient(pixel.uv)).rgb())
  })
}
