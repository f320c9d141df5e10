// The clover that grows on the banks, and the ferns that crowd around the maze.
import gpu
import graphics { RenderPass }
import math { pi, tau }
import shading {
  Camera2d, Quad, Rgb, Rgba, Vec2, abs, direction, noise, random, sign, sin, smoothstep, srgb, vec2,
}
import ./lanes { Lanes }
import ./layout { maze_reach }
import ./paint { Paint, seen_facing, toward_moon }

const clover_green = srgb(0x3c7a48)
const fern_blue = srgb(0x1c5a52)
const fern_green = srgb(0x4f8a3c)

// `span` runs from the base to the tip. A leaf isn't drawn if its plant's `root` is near a lane.
data Leaf { root: Vec2, base: Vec2, span: Vec2, width: F32, color: Rgb }

// One place in each square of a grid that covers the view. They don't depend on the window, so the
// plants stay put when it's resized.
fn scatter(camera: Camera2d, spacing: F32) -> List<(Vec2, Int)> {
  extent = camera.size / (2 * spacing) + 2
  (columns, rows) = (extent.x.to_int_clamped(0, 80), extent.y.to_int_clamped(0, 80))
  var places = List<(Vec2, Int)>()
  for row in -rows..rows {
    for column in -columns..columns {
      seed = (row * 1000 + column) * 16
      places.push(
        (vec2(F32(column) + random(seed), F32(row) + random(seed + 1)) * spacing, seed + 2)
      )
    }
  }

  places
}

fn leaves(camera: Camera2d) -> List<Leaf> {
  var all = List<Leaf>()
  for (root, seed) in scatter(camera, 0.24) {
    if noise(root * 0.8 + 40) > 0.3 + random(seed) * 0.5 { add_clover(edit all, root, seed + 1) }
  }

  for (root, seed) in scatter(camera, 1.5) {
    for frond in 0..7 {
      span = direction(F32(frond) * 0.9 + random(seed) * tau) * (0.9 + random(seed + frond) * 0.7)
      color = fern_blue.mix(fern_green, random(seed + 8)) * (0.5 + random(seed + frond))
      if [root, root + span / 2, root + span].all(is_outside_maze) {
        add_frond(edit all, root, span, color)
      }
    }
  }

  all
}

// The maze's corners are cut off, which leaves some room there.
fn is_outside_maze(point: Vec2) -> Bool {
  beyond = point.abs() - maze_reach
  max(beyond.x, beyond.y) > 0.15 or beyond.x + beyond.y * 0.58 > -1
}

fn add_clover(edit all: List<Leaf>, root: Vec2, seed: Int) {
  size = 0.06 + random(seed) * 0.04
  for k in 0..3 {
    span = direction((F32(k) / 3 + random(seed + 1)) * tau) * size
    all.push(Leaf {
      root,
      base: root,
      span,
      width: size * 0.45,
      color: clover_green * (0.4 + random(seed + 2)),
    })
  }
}

const leaflet_pairs = 16

fn add_frond(edit all: List<Leaf>, root: Vec2, span: Vec2, color: Rgb) {
  var base = root
  for k in 0..leaflet_pairs {
    along = F32(k) / F32(leaflet_pairs)
    stem = span.rotate(direction(along * 0.8 - 0.4)) / F32(leaflet_pairs)
    length = sin((0.2 + along * 0.78) * pi) * (4.2 - along * 1.5)
    for angle in [F32(-1.05), 1.05] {
      leaflet = stem.rotate(direction(angle)) * length
      all.push(Leaf {
        root,
        base,
        span: leaflet,
        width: stem.length() * 0.42,
        color: color * (0.35 + along),
      })
    }

    base += stem
  }
}

pub fn draw(edit pass: RenderPass, lanes: Lanes, pixel_size: F32) {
  pass.draw_quads(
    gpu.Buffer.of(leaves(lanes.camera)),
    :premultiplied,
    leaf => {
      radius = if lanes.distance(leaf.root) > 0.13 { leaf.width + 0.06 } else { 0 }
      Quad.stroke(leaf.base, leaf.base + leaf.span, radius)
    },
    (pixel, leaf) => leaf.color_at(pixel.position_2d() - leaf.base, pixel_size),
  )
}

fn Leaf.color_at(self, offset: Vec2, pixel_size: F32) -> Rgba {
  forward = @span.normalize_or_zero()
  (point, light) = (seen_facing(offset, forward), seen_facing(toward_moon, forward))

  // A leaf is folded along its rib, so one half catches more of the moon than the other.
  fold = 1 + sign(point.y) * light.y * 0.3
  var paint = Paint(pixel_size)
  paint.shadow(@shape(point + light * 0.02), 0.025, 0.55)
  paint.fill(@shape(point), @color * (fold * (0.6 + 0.6 * smoothstep(0, @span.length(), point.x))))
  paint.color
}

fn Leaf.shape(self, point: Vec2) -> F32 {
  along = point.x / @span.length()
  abs(point.y) - @width * 4 * along * (1 - along)
}
