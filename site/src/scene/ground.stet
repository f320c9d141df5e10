// The sandy lanes of the maze, and the mossy banks between them. They never move, so they're
// painted once for each maze and size of window.
import gpu
import graphics { Extent, Sampler, Texture }
import shading {
  Camera2d, Quad, Rgb, Vec2, exp, ln, noise, rgba, smoothstep, srgb, transparent, vec2,
}
import ../rules/maze { Maze }
import ./layout { center }
import ./paint { to_segment, toward_moon }

const lane_radius = 0.245
const dead_end_radius = 0.3
const nest_radius = 0.56

// The higher this is, the tighter the corners are where lanes meet.
const sharpness = 18

const dark_sand = srgb(0x5c4d48)
const pale_sand = srgb(0x7a675a)
const deep_moss = srgb(0x0c2427)
const bright_moss = srgb(0x2a5a40)

data Hollow { from: Vec2, to: Vec2, radius: F32 }

fn hollows(maze: Maze) -> List<Hollow> {
  var all: List<Hollow> = [Hollow { from: Vec2.zero(), to: Vec2.zero(), radius: nest_radius }]
  for branch in maze.dug {
    (from, to) = (center(branch.room), center(branch.end()))
    if from.x < to.x { all.push(Hollow { from, to, radius: lane_radius }) }
    if maze.passage_count(branch.room) == 1 {
      all.push(Hollow { from, to: from, radius: dead_end_radius })
    }
  }

  all
}

// The shape of the lanes. Each hollow adds an exponential of its distance, and taking the logarithm
// of the sum joins them with rounded corners.
pub type Lanes { sums: Texture, pub readonly camera: Camera2d }

const plain_sampler = Sampler { repeats: false, mipmaps: false }

fn Lanes.new(maze: Maze, camera: Camera2d, width: Extent, height: Extent) -> Lanes {
  sums = graphics.create_texture_by_drawing(
    width,
    height,
    transparent,
    format: :r16_float,
    sampler: plain_sampler,
    (edit pass) => {
      pass.camera = camera
      pass.draw_quads(
        gpu.Buffer.of(hollows(maze)),
        :sum,
        hollow => Quad.square(hollow.from.mix(hollow.to, 0.5), 1.25),
        (pixel, hollow) => {
          depth = hollow.radius - to_segment(pixel.position_2d(), hollow.from, hollow.to)
          rgba(exp(depth * sharpness), 0, 0, 0)
        },
      )
    },
  )

  Lanes { sums, camera }
}

// How far a point is up the bank, to at most about half a unit. It's negative in a lane.
pub fn Lanes.distance(self, point: Vec2) -> F32 {
  -ln(@sums.sample((point - @camera.top_left) / @camera.size).r + 0.0002) / sharpness
}

pub fn paint_ground(maze: Maze, camera: Camera2d, width: Extent, height: Extent) -> Texture {
  lanes = Lanes(maze, camera, width, height)
  graphics.create_texture_by_drawing(
    width,
    height,
    transparent,
    sampler: plain_sampler,
    (edit pass) => {
      pass.camera = camera
      pass.fill(pixel => {
        point = pixel.position_2d()
        bank = smoothstep(0, 0.02, lanes.distance(point) + (noise(point * 16) - 0.5) * 0.03)
        (sand(point, lanes) * mound(point)).mix(moss(point), bank)
      })
    },
  )
}

fn sand(point: Vec2, lanes: Lanes) -> Rgb {
  patches = noise(point * 1.3) * 0.6 + noise(point * 5.7) * 0.4
  grit = 0.82 + noise(point * 47) * 0.2 + noise(point * 89) * 0.16
  shadow = smoothstep(-0.1, 0.04, lanes.distance(point + toward_moon * 0.07))
  corner = smoothstep(-0.16, 0.02, lanes.distance(point))
  dark_sand.mix(pale_sand, patches) * (grit * (1 - shadow * 0.5) * (1 - corner * 0.45))
}

// How the nest tints the sand: it's a ring of red crumbs around a dark hole.
fn mound(point: Vec2) -> Rgb {
  radius = point.length() + (noise(point * 22) - 0.5) * 0.04
  ridge = (radius - 0.29) / 0.13
  height = exp(-ridge * ridge)
  moonlight = 1 + point.normalize_or_zero().dot(toward_moon) * ridge * height * 1.5
  crumbs = shading.rgb(2.4, 1.5, 0.8) * (0.5 + noise(point * 38))
  shading.white.mix(crumbs, height) * (moonlight * smoothstep(0.13, 0.22, radius))
}

fn moss(point: Vec2) -> Rgb {
  slope = cushions(point) - cushions(point + toward_moon * 0.02)
  deep_moss.mix(bright_moss, noise(point * 0.7 + 9) * cushions(point)) * max(1 + slope * 3, 0.3)
}

// The layers of noise are turned against each other, which hides the grid that they're made on.
fn cushions(point: Vec2) -> F32 {
  turned = point.rotate(vec2(0.8, 0.6))
  noise(turned * 4) * 0.5 + noise(point * 13) * 0.3 + noise(turned * 41) * 0.2
}
