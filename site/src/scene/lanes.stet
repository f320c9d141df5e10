// The shape of the maze's lanes, in a form that shaders can ask about.
import gpu
import graphics { Extent, Sampler, Texture }
import shading { Camera2d, Quad, Vec2, exp, ln, rgba, transparent, vec2 }
import ../rules/maze { Maze }
import ./layout { center }
import ./paint { to_segment }

const lane_radius = 0.245
const dead_end_radius = 0.3
const nest_radius = 0.56

// The higher this is, the tighter the corners are where lanes meet.
const sharpness = 18

data Hollow { from: Vec2, to: Vec2, radius: F32 }

fn hollows(maze: Maze) -> List<Hollow> {
  var all: List<Hollow> = [Hollow { from: Vec2.zero(), to: Vec2.zero(), radius: nest_radius }]
  for branch in maze.dug {
    (from, to) = (center(branch.room), center(branch.end()))
    if from.x < to.x { all.push(Hollow { from, to, radius: lane_radius }) }
    if maze.passage_count(branch.room) == 1 {
      all.push(Hollow { from, to: from, radius: dead_end_radius })
    }
  }

  all
}

// Each hollow adds an exponential of its distance, and taking the logarithm
// of the sum joins them with rounded corners.
pub type Lanes { sums: Texture, pub readonly camera: Camera2d }

pub const plain_sampler = Sampler { repeats: false, mipmaps: false }

pub fn Lanes.new(maze: Maze, camera: Camera2d, width: Extent, height: Extent) -> Lanes {
  sums = graphics.create_texture_by_drawing(
    width,
    height,
    transparent,
    format: :r16_float,
    sampler: plain_sampler,
    (edit pass) => {
      pass.camera = camera
      pass.draw_quads(
        gpu.Buffer.of(hollows(maze)),
        :sum,
        hollow => Quad.square(hollow.from.mix(hollow.to, 0.5), 1.25),
        (pixel, hollow) => {
          depth = hollow.radius - to_segment(pixel.position_2d(), hollow.from, hollow.to)
          rgba(exp(depth * sharpness), 0, 0, 0)
        },
      )
    },
  )

  Lanes { sums, camera }
}

// How far a point is up the bank, to at most about half a unit. It's negative in a lane.
pub fn Lanes.distance(self, point: Vec2) -> F32 {
  -ln(@sums.sample((point - @camera.top_left) / @camera.size).r + 0.0002) / sharpness
}

pub fn Lanes.uphill(self, point: Vec2) -> Vec2 {
  (across, down) = (vec2(0.02, 0), vec2(0, 0.02))
  vec2(
    @distance(point + across) - @distance(point - across),
    @distance(point + down) - @distance(point - down),
  ).normalize_or_zero()
}
