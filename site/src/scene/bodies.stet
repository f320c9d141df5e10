// The ants as they're seen. The rules move an ant in straight lines, and its body follows a moment
// behind, which rounds off the corners.
import gpu
import graphics { RenderPass }
import math { pi, tau }
import shading {
  Quad, Rgb, Rgba, Vec2, abs, direction, mix, modulo, random, sign, sin, smoothstep, srgb, vec2,
  white,
}
import ../rules/ant { Ant, passage_length }
import ../rules/hex { nest }
import ./layout
import ./paint { Paint, Shot, dome_light, oval, seen_facing, to_segment, toward_moon }

const worker_color = srgb(0x6e1d0c)
const scout_color = srgb(0x35e0e8)

// `lead` runs a little ahead of the body, and `aside` keeps it to one side of the lane. `size` is
// the distance from the ant's waist to its jaws.
pub type Body {
  pub readonly at: Vec2 = Vec2.zero(),
  pub readonly forward: Vec2,
  pub readonly is_scout: Bool,
  pub readonly has_grain: Bool = false,
  lead: Vec2 = Vec2.zero(),
  aside: Vec2 = Vec2.zero(),
  pub readonly size: F32 = 0,
  stride: F32 = 0,
  quirk: F32,
}

pub fn Body.new(ant: Ant, number: Int) -> Body {
  Body { forward: direction(F32(number)), is_scout: ant.caste == :scout, quirk: random(number) }
}

pub fn Body.follow(edit self, ant: Ant) {
  goal = match ant.place {
    :standing(room, _) => layout.center(room)
    :walking(branch, progress) => {
      fraction = F32(progress) / F32(passage_length)

      // Ants keep to the right, so that the two streams on a road can be told apart.
      weave = sin((fraction + @quirk * 7) * tau) * 0.035
      @aside = layout.heading(branch).perpendicular() * (0.04 + @quirk * 0.11 + weave)
      layout.along(branch, fraction)
    }
  }

  @lead = @lead.mix(goal + @aside, 0.18)
  @move_by((@lead - @at) * 0.18)
  @has_grain = ant.has_grain

  // It shrinks away as it goes down the nest's hole.
  is_indoors = ant.place is :standing(room, _) and room == nest
  full_size: F32 = if @is_scout { 0.17 } else { 0.125 + shading.fract(@quirk * 13) * 0.025 }
  @size = mix(@size, if is_indoors { 0 } else { full_size }, 0.07)
}

fn Body.move_by(edit self, motion: Vec2) {
  @at += motion
  @stride = modulo(@stride + motion.length() * 24, tau)
  if motion.length() > 0.002 {
    wanted = seen_facing(motion, @forward)
    @forward = @forward.rotate(direction(wanted.y.atan2(wanted.x) * 0.3)).normalize_or_zero()
  }
}

pub fn draw(edit pass: RenderPass, bodies: [Body], shot: Shot) {
  pass.draw_quads(
    gpu.Buffer.of(bodies),
    :premultiplied,
    body => body.quad(),
    (pixel, body) => body.color_at(pixel.uv, shot.pixel_size),
  )
}

// The quad reaches past the jaws, to leave room for feelers and a grain.
const reach = 1.7

fn Body.quad(self) -> Quad {
  across = @forward * (@size * reach)
  Quad { center: @at, across, down: across.perpendicular() }
}

// Here the ant faces along x, in units of its own size.
fn Body.color_at(self, uv: Vec2, pixel_size: F32) -> Rgba {
  point = (uv * 2 - 1) * reach
  light = seen_facing(toward_moon, @forward)
  color = if @is_scout { scout_color } else { worker_color * (0.6 + @quirk * 0.8) }
  var paint = Paint(pixel_size / max(@size, 0.001))
  paint.shadow(oval(point + light * 0.22, vec2(1.05, 0.36)), 0.25, 0.45)
  paint.fill(min(legs(point, @stride), feelers(point, @stride)) - 0.042, color * 0.3)
  add_shell(edit paint, point - vec2(-0.62, 0), vec2(0.48, 0.35), color * 0.8, light)
  add_shell(edit paint, point - vec2(0.1, 0), vec2(0.34, 0.18), color * 1.3, light)
  add_shell(edit paint, point - vec2(0.64, 0), vec2(0.28, 0.26), color, light)
  if @has_grain { add_grain(edit paint, point - vec2(1.14, 0), @quirk) }
  paint.color
}

fn add_shell(edit paint: Paint, point: Vec2, radii: Vec2, color: Rgb, light: Vec2) {
  glint = smoothstep(0.45, 0.05, (point / radii - light * 0.42).length())
  paint.fill(
    oval(point, radii),
    color * (0.15 + dome_light(point / radii, light)) + (color + 0.25) * glint,
  )
}

fn add_grain(edit paint: Paint, point: Vec2, quirk: F32) {
  turned = point.rotate(direction(quirk * 9))
  paint.fill(turned.max_abs_component() - 0.28, white * (1.2 + 0.4 * sign(turned.x + turned.y)))
}

// An ant walks on two tripods in turn, each made of one side's middle leg and the other side's
// ends.
fn legs(point: Vec2, stride: F32) -> F32 {
  swing = sin(stride + sign(point.y) * pi / 2) * 0.22
  mirrored = vec2(point.x, abs(point.y))
  front = limb(mirrored, vec2(0.25, 0), vec2(0.45, 0.42), vec2(0.78, 0.62), swing)
  middle = limb(mirrored, vec2(0.1, 0), vec2(0.12, 0.5), vec2(-0.05, 0.88), -swing)
  back = limb(mirrored, vec2(0, 0), vec2(-0.35, 0.52), vec2(-0.9, 0.78), swing)
  min(front, min(middle, back))
}

fn feelers(point: Vec2, stride: F32) -> F32 {
  twitch = sin(stride + sign(point.y)) * 0.08
  limb(vec2(point.x, abs(point.y)), vec2(0.8, 0.08), vec2(1, 0.34), vec2(1.42, 0.4), twitch) + 0.01
}

fn limb(point: Vec2, root: Vec2, joint: Vec2, tip: Vec2, swing: F32) -> F32 {
  bend = joint + vec2(swing / 2, 0)
  min(to_segment(point, root, bend), to_segment(point, bend, tip + vec2(swing, 0)))
}
