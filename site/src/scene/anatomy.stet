// Draws an ant: three glossy shells, six legs, two feelers, and perhaps a grain.
import gpu
import graphics { RenderPass }
import math { pi }
import shading { Quad, Rgb, Rgba, Vec2, abs, direction, sign, sin, smoothstep, srgb, vec2, white }
import ./bodies { Body }
import ./paint { Paint, Shot, dome_light, oval, seen_facing, to_segment, toward_moon }

const worker_color = srgb(0x86260e)
const scout_color = srgb(0x35e0e8)

pub fn draw(edit pass: RenderPass, bodies: [Body], shot: Shot) {
  pass.draw_quads(
    gpu.Buffer.of(bodies),
    :premultiplied,
    body => quad(body),
    (pixel, body) => color_at(body, pixel.uv, shot.pixel_size),
  )
}

// The quad reaches past the jaws, to leave room for feelers and a grain.
const reach = 1.7

fn quad(body: Body) -> Quad {
  across = body.forward * (body.size * reach)
  Quad { center: body.at, across, down: across.perpendicular() }
}

// Here the ant faces along x, in units of its own size.
fn color_at(body: Body, uv: Vec2, pixel_size: F32) -> Rgba {
  point = (uv * 2 - 1) * reach
  light = seen_facing(toward_moon, body.forward)
  color = if body.is_scout { scout_color } else { worker_color * (0.6 + body.quirk * 0.8) }
  var paint = Paint(pixel_size / max(body.size, 0.001))
  paint.shadow(oval(point + light * 0.22, vec2(1.05, 0.36)), 0.25, 0.45)
  paint.fill(min(legs(point, body.stride), feelers(point, body.stride)) - 0.042, color * 0.3)
  add_shell(edit paint, point - vec2(-0.62, 0), vec2(0.48, 0.35), color * 0.8, light)
  add_shell(edit paint, point - vec2(0.1, 0), vec2(0.34, 0.18), color * 1.3, light)
  add_shell(edit paint, point - vec2(0.64, 0), vec2(0.28, 0.26), color, light)
  if body.has_grain { add_grain(edit paint, point - vec2(1.14, 0), body.quirk) }
  paint.color
}

fn add_shell(edit paint: Paint, point: Vec2, radii: Vec2, color: Rgb, light: Vec2) {
  glint = smoothstep(0.45, 0.05, (point / radii - light * 0.42).length())
  paint.fill(
    oval(point, radii),
    color * (0.15 + dome_light(point / radii, light)) + (color + 0.25) * glint,
  )
}

fn add_grain(edit paint: Paint, point: Vec2, quirk: F32) {
  turned = point.rotate(direction(quirk * 9))
  paint.fill(turned.max_abs_component() - 0.28, white * (1.2 + 0.4 * sign(turned.x + turned.y)))
}

// An ant walks on two tripods in turn, each made of one side's middle leg and the other side's
// ends.
fn legs(point: Vec2, stride: F32) -> F32 {
  swing = sin(stride + sign(point.y) * pi / 2) * 0.22
  mirrored = vec2(point.x, abs(point.y))
  front = limb(mirrored, vec2(0.25, 0), vec2(0.45, 0.42), vec2(0.78, 0.62), swing)
  middle = limb(mirrored, vec2(0.1, 0), vec2(0.12, 0.5), vec2(-0.05, 0.88), -swing)
  back = limb(mirrored, vec2(0, 0), vec2(-0.35, 0.52), vec2(-0.9, 0.78), swing)
  min(front, min(middle, back))
}

fn feelers(point: Vec2, stride: F32) -> F32 {
  twitch = sin(stride + sign(point.y)) * 0.08
  limb(vec2(point.x, abs(point.y)), vec2(0.8, 0.08), vec2(1, 0.34), vec2(1.42, 0.4), twitch) + 0.01
}

fn limb(point: Vec2, root: Vec2, joint: Vec2, tip: Vec2, swing: F32) -> F32 {
  bend = joint + vec2(swing / 2, 0)
  min(to_segment(point, root, bend), to_segment(point, bend, tip + vec2(swing, 0)))
}
