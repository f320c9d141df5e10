// The doors as they're seen: striped barriers on posts. The next one to turn shows where it will
// swing to, and a dial around its post fills up until it does.
import gpu
import graphics { RenderPass }
import math { pi, tau }
import shading { Quad, Rgba, Vec2, abs, direction, fract, mix, sign, smoothstep, srgb, vec2 }
import ../rules/maze { Door }
import ./layout { center, heading }
import ./light { Lamp }
import ./paint { Paint, Shot, dome_light, seen_facing, to_segment, toward_moon }

const coral = srgb(0xff5a4a)
const cream = srgb(0xfff1dc)
const slate = srgb(0x1a2230)

// The arm is as long as a side of a room. It rests this far to one side of the room's center, in
// radians, or to the other.
const arm_length = 0.577
const rest_angle: F32 = pi / 3

// `inward` points from the hinge to the middle of the room. `swing` is -1 or 1 when the arm is at
// rest, and `focus` eases to 1 while this door is next.
pub type Barrier {
  pub readonly hinge: Vec2,
  inward: Vec2,
  swing: F32,
  speed: F32 = 0,
  focus: F32 = 0,
  dial: F32 = 0,
}

pub fn Barrier.new(door: Door) -> Barrier {
  outward = (heading(door.shut) + heading(door.open)) / 3
  Barrier {
    hinge: center(door.shut.room) + outward,
    inward: outward.normalize_or_zero() * -1,
    swing: resting_swing(door),
  }
}

fn resting_swing(door: Door) -> F32 { sign(heading(door.shut).cross(heading(door.open))) }

// If this door is next, `waited` is how much of the wait has passed, from 0 to 1.
pub fn Barrier.follow(edit self, door: Door, waited: F32?) {
  @focus = mix(@focus, if waited is none { 0 } else { 1 }, 0.15)
  @dial = waited else @dial

  // The arm gathers speed, and bounces a little off its stop.
  goal = resting_swing(door)
  @speed += goal * 0.005
  @swing += @speed
  if @swing * goal >= 1 { (@swing, @speed) = (goal, @speed * -0.25) }
}

pub fn Barrier.lamp(self) -> Lamp {
  Lamp { at: @hinge, radius: 1, color: coral * (@focus * 1.6) }
}

pub fn draw(edit pass: RenderPass, barriers: [Barrier], shot: Shot) {
  pass.draw_quads(
    gpu.Buffer.of(barriers),
    :premultiplied,
    barrier => Quad.square(barrier.hinge, 0.75),
    (pixel, barrier) => barrier.color_at(pixel.position_2d() - barrier.hinge, shot),
  )
}

fn Barrier.color_at(self, point: Vec2, shot: Shot) -> Rgba {
  var paint = Paint(shot.pixel_size)
  @add_sweep(edit paint, point, shot.time)
  @add_arm(edit paint, point)
  @add_dial(edit paint, shot.viewport.orient(point))
  paint.fill(point.length() - 0.115, slate)
  paint.fill(point.length() - 0.095, cream * (0.2 + dome_light(point / 0.095, toward_moon)))
  paint.fill(point.length() - 0.04, coral)
  paint.color
}

fn Barrier.tip(self, swing: F32) -> Vec2 {
  @inward.rotate(direction(swing * rest_angle)) * arm_length
}

// Waves cross the arm's path toward a dotted line, which is where it will come to rest.
fn Barrier.add_sweep(self, edit paint: Paint, point: Vec2, time: F32) {
  local = seen_facing(point, @inward)
  across = local.y.atan2(local.x) / rest_angle * -sign(@swing)
  wave = fract(across * 1.5 - time * 0.9)
  strength =
    smoothstep(1, 0.95, abs(across)) * (0.08 + 0.4 * wave.powi(3) * smoothstep(1, 0.93, wave))
  paint.fill(point.length() - arm_length, coral, opacity: strength * @focus)

  ghost = seen_facing(point, @tip(-sign(@swing)) / arm_length)
  dot_x = (ghost.x / 0.095).round().clamp(0, 6) * 0.095
  paint.fill((ghost - vec2(dot_x, 0)).length() - 0.026, cream, opacity: @focus)
}

fn Barrier.add_arm(self, edit paint: Paint, point: Vec2) {
  tip = @tip(@swing)
  off_axis = to_segment(point, Vec2.zero(), tip)
  local = seen_facing(point, tip / arm_length)
  stripe = smoothstep(0.22, 0.28, abs(fract((local.x + local.y * 0.7) * 5.2) - 0.5))
  paint.shadow(to_segment(point + toward_moon * 0.05, Vec2.zero(), tip) - 0.06, 0.04, 0.65)
  paint.fill(off_axis - 0.062, slate)
  paint.fill(off_axis - 0.05, cream.mix(coral, stripe) * max(1.15 - off_axis * off_axis * 240, 0))
}

fn Barrier.add_dial(self, edit paint: Paint, point: Vec2) {
  ring = abs(point.length() - 0.17)
  paint.fill(ring - 0.045, slate, opacity: @focus * 0.9)
  if fract(point.x.atan2(-point.y) / tau) < @dial {
    paint.fill(ring - 0.028, coral * 2.5, opacity: @focus)
  }
}
