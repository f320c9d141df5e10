// In a night, a ring shows where the heap that's held would go, and a dotted line where it's from.
import gpu
import graphics { RenderPass }
import shading { Quad, Rgba, Vec2, abs, fract, srgb, vec2 }
import ./paint { Paint, Shot, seen_facing }

const mint = srgb(0x7dffb0)
const red = srgb(0xff4a3a)

const radius = 0.36
const dot_spacing = 0.2

pub data Marker { from: Vec2, at: Vec2, is_refused: Bool }

pub fn Marker.draw(self, edit pass: RenderPass, shot: Shot) {
  pass.draw_quads(
    gpu.Buffer.of([self]),
    :premultiplied,
    one => Quad.square(one.from.mix(one.at, 0.5), (one.from - one.at).length() / 2 + 0.5),
    (pixel, one) => one.color_at(pixel.position_2d() - one.at, shot),
  )
}

fn Marker.color_at(self, point: Vec2, shot: Shot) -> Rgba {
  color = if @is_refused { red } else { mint }
  ring = abs(point.length() - radius)
  var paint = Paint(shot.pixel_size)
  paint.shadow(ring - 0.05, 0.04, 0.6)
  paint.fill(ring - 0.03, color * 1.5)

  on_line = seen_facing(point, (@from - @at).normalize_or_zero())
  if radius < on_line.x < (@from - @at).length() - radius {
    off_dot = (fract(on_line.x / dot_spacing) - 0.5) * dot_spacing
    paint.fill(vec2(off_dot, on_line.y).length() - 0.03, color * 1.5)
  }

  paint.color
}
