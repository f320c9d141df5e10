// The sandy lanes of the maze, and the mossy banks between them. They never move, so they're
// painted once for each maze and size of window.
import graphics { Extent, RenderPass, Texture }
import shading { Camera2d, Rgb, Vec2, exp, noise, rgb, smoothstep, srgb, transparent, vec2, white }
import ../rules/maze { Maze }
import ./lanes { Lanes, plain_sampler }
import ./paint { toward_moon }
import ./pebbles
import ./undergrowth

const dark_sand = srgb(0x5c4d48)
const pale_sand = srgb(0x7a675a)
const deep_moss = srgb(0x0c2427)
const bright_moss = srgb(0x2a5a40)

pub fn paint_ground(maze: Maze, camera: Camera2d, width: Extent, height: Extent) -> Texture {
  lanes = Lanes(maze, camera, width, height)
  graphics.create_texture_by_drawing(
    width,
    height,
    transparent,
    sampler: plain_sampler,
    (edit pass) => draw(edit pass, lanes, camera.size.x / F32(width)),
  )
}

fn draw(edit pass: RenderPass, lanes: Lanes, pixel_size: F32) {
  pass.camera = lanes.camera
  pass.fill(pixel => {
    point = pixel.position_2d()
    bank = smoothstep(0.01, 0.03, lanes.distance(point))
    (sand(point, lanes) * mound(point)).mix(moss(point), bank)
  })

  pebbles.draw(edit pass, lanes, pixel_size)
  undergrowth.draw(edit pass, lanes, pixel_size)
}

fn sand(point: Vec2, lanes: Lanes) -> Rgb {
  patches = noise(point * 1.3) * 0.6 + noise(point * 5.7) * 0.4
  grit = 0.82 + noise(point * 47) * 0.2 + noise(point * 89) * 0.16
  shadow = smoothstep(-0.1, 0.04, lanes.distance(point + toward_moon * 0.07))
  corner = smoothstep(-0.16, 0.02, lanes.distance(point))
  dark_sand.mix(pale_sand, patches) * (grit * (1 - shadow * 0.5) * (1 - corner * 0.45))
}

// How the nest tints the sand: it's a ring of red crumbs around a dark hole.
fn mound(point: Vec2) -> Rgb {
  radius = point.length() + (noise(point * 22) - 0.5) * 0.04
  ridge = (radius - 0.29) / 0.13
  height = exp(-ridge * ridge)
  moonlight = 1 + point.normalize_or_zero().dot(toward_moon) * ridge * height * 1.5
  crumbs = rgb(2.4, 1.5, 0.8) * (0.5 + noise(point * 38))
  white.mix(crumbs, height) * (moonlight * smoothstep(0.13, 0.22, radius))
}

fn moss(point: Vec2) -> Rgb {
  slope = cushions(point) - cushions(point + toward_moon * 0.02)
  deep_moss.mix(bright_moss, noise(point * 0.7 + 9) * cushions(point)) * max(1 + slope * 3, 0.3)
}

// The layers of noise are turned against each other, which hides the grid that they're made on.
fn cushions(point: Vec2) -> F32 {
  turned = point.rotate(vec2(0.8, 0.6))
  noise(turned * 4) * 0.5 + noise(point * 13) * 0.3 + noise(turned * 41) * 0.2
}
