// Puts a frame together.
import browser
import graphics { Frame, RenderPass, Texture }
import shading { Vec2, black, rgb, tanh, transparent }
import ../world { World }
import ./anatomy
import ./barriers
import ./ground { paint_ground }
import ./layout { Viewport }
import ./light { Lamp }
import ./marks
import ./paint { Shot }
import ./piles

const moonlight = rgb(0.56, 0.76, 1.15)
const morning = rgb(2.5, 1.6, 0.95)
const hearth = rgb(0.9, 0.5, 0.2)

// The share of a lamp's light that hangs in the air.
const haze = 0.022

// What the ground was painted for. It's painted again if any of this changes.
data Setting {
  maze_number: Int,
  viewport: Viewport,
  width: graphics.Extent,
  height: graphics.Extent,
}

// This holds all that stays on the GPU from frame to frame, so a World outlives a lost GPU.
pub type Scene { painted: (Setting, Texture)? = none }

pub fn Scene.new() -> Scene { Scene {} }

fn Scene.ground(edit self, world: World, viewport: Viewport, frame: Frame) -> Texture {
  (width, height) = (max(frame.width, frame.height), min(frame.width, frame.height))
  setting = Setting { maze_number: world.maze_number, viewport, width, height }
  if @painted is some((painted_for, texture)) and painted_for == setting { return texture }

  texture = paint_ground(world.colony.maze, viewport.camera(), width, height)
  @painted = (setting, texture)
  texture
}

pub fn Scene.draw(edit self, world: World, viewport: Viewport, canvas: HTMLCanvasElement) {
  var frame = Frame(canvas)
  backdrop = @ground(world, viewport, frame)
  lamplight = light.gather(edit frame, viewport.camera(), lamps(world))
  skylight = moonlight.mix(morning, world.daybreak())
  shot = Shot {
    time: world.time(),
    pixel_size: viewport.camera().size.x / F32(backdrop.width),
    viewport,
  }

  picture = frame.render_to_texture(backdrop.width, backdrop.height, transparent, (edit pass) => {
    pass.camera = viewport.camera()
    pass.fill(pixel => {
      shine = lamplight.sample(pixel.uv).rgb()
      backdrop.sample(pixel.uv).rgb() * (skylight + shine) + shine * haze
    })

    draw_things(edit pass, world, shot)
  })

  frame.render_to_screen(black, (edit pass) => {
    pass.fill(pixel => {
      vignette = 1.05 - (pixel.uv - 0.5).length_squared().powi(2) * 3
      (picture.sample(viewport.orient(pixel.uv)).rgb() * vignette).map(soften)
    })
  })
}

fn lamps(world: World) -> List<Lamp> {
  var all: List<Lamp> = [Lamp { at: Vec2.zero(), radius: 1.5, color: hearth }]
  for _, mark in world.marks { mark.add_lamps(edit all) }
  for barrier in world.barriers { all.push(barrier.lamp()) }
  for pile in world.piles { all.push(pile.lamp()) }
  all + world.garden.fireflies(world.time())
}

fn draw_things(edit pass: RenderPass, world: World, shot: Shot) {
  world.garden.draw_flowers(edit pass, shot)
  marks.draw(edit pass, world.marks.values(), shot)
  anatomy.draw(edit pass, world.bodies, shot)
  barriers.draw(edit pass, world.barriers, shot)
  piles.draw(edit pass, world.piles, shot)
  world.garden.draw_fireflies(edit pass, shot)
  if world.marker() is some(marker) { marker.draw(edit pass, shot) }
}

// Leaves dark colors alone, and lets bright ones fade gently toward white.
fn soften(amount: F32) -> F32 { tanh(min(amount, 8)) }
