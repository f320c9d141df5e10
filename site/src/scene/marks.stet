// The scents as they're seen. An invitation is a braid of golden threads, and a warning is a violet
// "no entry" sign, with a mist behind it.
import gpu
import graphics { RenderPass }
import math { pi, tau }
import shading {
  Quad, Rgba, Vec2, abs, exp, fract, mix, noise, saturate, sin, smoothstep, sqrt, srgb, vec2,
}
import ../rules/hex { Branch, nest }
import ../rules/scent { Scents, full_invitation, full_warning }
import ./layout
import ./light { Lamp }
import ./paint { Paint, Shot, seen_facing, to_segment }

const gold = srgb(0xffc13a)
const violet = srgb(0x9a48ff)
const lilac = srgb(0xe6d2ff)
const indigo = srgb(0x25104a)

// `invitation` and `warning` are strengths from 0 to 1. `sign` eases to 1 while there's a warning,
// and `burst` runs from 0 to 1 just after one has been proved wrong.
pub type Mark {
  from: Vec2,
  forward: Vec2,
  pub readonly sign_at: Vec2,
  invitation: F32 = 0,
  warning: F32 = 0,
  sign: F32 = 0,
  pub readonly burst: F32 = 1,
}

pub fn Mark.new(branch: Branch) -> Mark {
  Mark {
    from: layout.center(branch.room),
    forward: layout.heading(branch),
    sign_at: layout.along(branch, if branch.room == nest { 0.5 } else { 0.35 }),
  }
}

// Call this once after each tick, since a burst is only listed for that long.
pub fn Mark.follow(edit self, branch: Branch, scents: Scents) {
  warning = F32(scents.warning(branch)) / F32(full_warning)
  invitation = F32(scents.invitation(branch)) / F32(full_invitation)
  @burst = if scents.bursts.has(branch) { 0 } else { min(@burst + 0.012, 1) }
  @warning = warning
  @invitation = mix(@invitation, invitation, 0.1)
  @sign = mix(@sign, if warning > 0 { 1 } else { 0 }, 0.08)
}

const faintest = 0.01

pub fn Mark.add_lamps(self, edit lamps: List<Lamp>) {
  if @invitation > faintest {
    for fraction in [F32(0.25), 0.75] {
      lamps.push(Lamp {
        at: @from + @forward * fraction,
        radius: 0.62,
        color: gold * (@invitation * 1.7),
      })
    }
  }

  if @sign > faintest {
    lamps.push(Lamp {
      at: @sign_at,
      radius: 0.55,
      color: violet * (@sign * (0.2 + @warning * 1.5)),
    })
  }

  if @burst < 1 {
    lamps.push(Lamp { at: @sign_at, radius: 1.3, color: gold * ((1 - @burst) * 3) })
  }
}

pub fn draw(edit pass: RenderPass, marks: [Mark], shot: Shot) {
  // With :max, two braids don't make a bright spot where they meet.
  pass.draw_quads(
    gpu.Buffer.of(marks.filter(mark => mark.invitation > faintest)),
    :max,
    mark => Quad.stroke(mark.from, mark.from + mark.forward, 0.16),
    (pixel, mark) => mark.braid(pixel.position_2d(), shot.time),
  )
  pass.draw_quads(
    gpu.Buffer.of(marks.filter(mark => mark.sign > faintest or mark.burst < 1)),
    :premultiplied,
    mark => Quad.square(mark.sign_at, 0.9),
    (pixel, mark) => {
      offset = pixel.position_2d() - mark.sign_at
      var paint = Paint(shot.pixel_size)
      mark.add_mist(edit paint, seen_facing(offset, mark.forward), shot.time)
      mark.add_sign(edit paint, shot.viewport.orient(offset))
      mark.add_burst(edit paint, offset)
      paint.color
    },
  )
}

// The threads come together in each room, and beads of light run along them toward the sugar.
fn Mark.braid(self, place: Vec2, time: F32) -> Rgba {
  point = seen_facing(place - @from, @forward)
  along = saturate(point.x)
  var shine: F32 = 0
  for strand in 0..3 {
    phase = F32(strand) / 3
    sway = sin((along + phase) * tau - time * 1.4) * sin(along * pi) * 0.07
    distance = (point - vec2(along, sway)).length()
    bead = smoothstep(0.07, 0, abs(fract(along + phase - time * 0.45) - 0.5))
    shine += exp(-distance * 70) * (0.9 + bead * 5)
  }

  off_nest = smoothstep(0.2, 0.55, place.length())
  (gold * (shine * sqrt(@invitation) * off_nest * 1.1)).opaque()
}

fn Mark.add_mist(self, edit paint: Paint, point: Vec2, time: F32) {
  drift = point * 7 + @sign_at * 5 - vec2(time * 0.6, 0)
  wisps = noise(drift + noise(drift * 1.7 + time * 0.3) * 1.5)
  lane = smoothstep(0.3, 0.08, abs(point.y)) * smoothstep(-0.08, 0.1, point.x)
    * smoothstep(0.7, 0.1, point.x)
  paint.glow(violet * (lane * wisps.powi(3) * @sign * @warning * 0.55))
}

// The sign's ring is used up as the warning fades, but its bar stays for as long as it's obeyed.
fn Mark.add_sign(self, edit paint: Paint, point: Vec2) {
  radius = 0.14 * @sign
  ring = abs(point.length() - radius)
  has_ring = abs(point.x.atan2(point.y)) < @warning * pi
  paint.fill(
    point.length() - radius,
    indigo.mix(violet, 0.08 + @warning * 0.5),
    opacity: @sign * 0.95,
  )
  paint.fill(ring - 0.006, violet, opacity: @sign)
  if has_ring {
    paint.fill(ring - 0.015, violet.mix(lilac, 0.35) * 1.2, opacity: @sign)
  }

  bar = to_segment(point, vec2(-0.55 * radius, 0), vec2(0.55 * radius, 0)) - 0.024
  paint.fill(bar, lilac * (0.5 + @warning * 0.7), opacity: @sign)
}

// A sign that was wrong flies apart in sparks, which turn from violet to gold.
fn Mark.add_burst(self, edit paint: Paint, point: Vec2) {
  spread = 0.14 + (1 - (1 - @burst).powi(3)) * 0.62
  off_ring = point.length() - spread
  off_spoke = (fract(point.y.atan2(point.x) / tau * 12) - 0.5) * tau / 12 * spread
  sparks = exp(-vec2(off_ring * 0.4, off_spoke).length() * 70) * 6
  ripple = exp(-abs(point.length() - spread * 0.7) * 60)
  paint.glow(violet.mix(gold, saturate(@burst * 4)) * ((sparks + ripple) * (1 - @burst)))
}
