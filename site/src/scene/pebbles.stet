// The pebbles that line the lanes.
import gpu
import graphics { RenderPass }
import shading { Quad, Rgba, Vec2, direction, noise, random, srgb, vec2 }
import ./lanes { Lanes }
import ./paint { Paint, dome_light, oval, seen_facing, toward_moon }

const cool_stone = srgb(0x4d6670)
const warm_stone = srgb(0x8f8c78)

const spacing = 0.09
const columns = 176
const rows = 96

data Pebble { at: Vec2, radius: F32, quirk: F32 }

// Pebbles are strewn over a grid that covers the maze. Those that land near the edge of a lane roll
// to it, and the rest shrink to nothing.
fn strew(number: Size, lanes: Lanes) -> Pebble {
  cell = vec2(F32(number % columns - columns / 2), F32(number / columns - rows / 2))
  landing = (cell + vec2(random(number), random(-number)) * 0.5) * spacing
  off_edge = lanes.distance(landing) - 0.03
  quirk = random(number + columns * rows)
  Pebble {
    at: landing - lanes.uphill(landing) * (off_edge * 0.8),
    radius: if off_edge.abs() < spacing * 0.6 { 0.034 + quirk * quirk * 0.034 } else { 0 },
    quirk: shading.fract(quirk * 37),
  }
}

const reach = 1.8

pub fn draw(edit pass: RenderPass, lanes: Lanes, pixel_size: F32) {
  pass.draw_quads(
    gpu.Buffer.filled_by(columns * rows, number => strew(number, lanes)),
    :premultiplied,
    pebble => Quad.square(pebble.at, pebble.radius * reach),
    (pixel, pebble) => pebble.color_at((pixel.uv * 2 - 1) * reach, pixel_size),
  )
}

fn Pebble.color_at(self, point: Vec2, pixel_size: F32) -> Rgba {
  shape = oval(seen_facing(point, direction(@quirk * 50)), vec2(1.1, 0.85))
  shade = (0.2 + dome_light(point * 0.9, toward_moon)) * (0.8 + noise(point * 3 + @at * 40) * 0.3)
  var paint = Paint(pixel_size / max(@radius, 0.001))
  paint.shadow((point + toward_moon * 0.3).length() - 1, 0.45, 0.6)
  paint.fill(shape, cool_stone.mix(warm_stone, @quirk * @quirk) * shade)
  paint.color
}
