// The heaps of sugar as they're seen: piles of crystals, which shrink as they're carried off.
import gpu
import graphics { RenderPass }
import shading {
  Quad, Rgba, Vec2, abs, direction, exp, mix, random, saturate, sin, sqrt, srgb, vec2, white,
}
import ../rules/sugar { Heap, full_heap }
import ./layout { center }
import ./light { Lamp }
import ./paint { Paint, Shot, seen_facing, toward_moon }

const frost = srgb(0x8fa8d8)
const grains_per_crystal = 6

// Turning by this much each time spreads the crystals evenly.
const golden_angle = 2.39996

// `height` is 0 on the ground, and 1 in the player's hand. A new pile falls from far above that.
pub type Pile { pub readonly at: Vec2, pub readonly grains: Int, height: F32 = 5 }

pub fn Pile.new(heap: Heap) -> Pile { Pile { at: center(heap.room), grains: heap.grains } }

// A pile that's held leans toward the hand, but never leaves its room.
pub fn Pile.follow(edit self, heap: Heap, hand: Vec2?) {
  home = center(heap.room)
  pull = (hand else home) - home
  @at = @at.mix(home + pull * (0.3 / max(pull.length(), 0.5)), 0.25)
  @height = mix(@height, if hand is none { 0 } else { 1 }, 0.12)
  @grains = heap.grains
}

pub fn Pile.lamp(self) -> Lamp {
  Lamp { at: @at, radius: 1.1, color: frost * (1 + 2 * F32(@grains) / F32(full_heap)) }
}

data Crystal { at: Vec2, size: F32, quirk: F32 }

// They're listed from the outside in, so that the middle of the pile is on top.
fn Pile.crystals(self) -> List<Crystal> {
  List
    .filled_by(@grains.ceil_div(grains_per_crystal), k => Crystal {
      at: @at + direction(F32(k) * golden_angle) * (sqrt(F32(k)) * 0.04 * (1 + @height * 0.4)),
      size: (0.056 - F32(k) * 0.0005) * (1 + @height * 0.2),
      quirk: random(k),
    })
    .reversed()
}

// The quad is larger than its crystal, to leave room for a shadow and a twinkle.
const reach = 3.5

pub fn draw(edit pass: RenderPass, piles: [Pile], shot: Shot) {
  pass.draw_quads(
    gpu.Buffer.of(piles.flat_map(pile => pile.crystals())),
    :premultiplied,
    crystal => Quad.square(crystal.at, crystal.size * reach),
    (pixel, crystal) => crystal.color_at((pixel.uv * 2 - 1) * reach, shot),
  )
}

fn Crystal.color_at(self, point: Vec2, shot: Shot) -> Rgba {
  forward = direction(@quirk * 9)
  local = seen_facing(point, forward)
  face = if abs(local.x) > abs(local.y) { vec2(local.x, 0) } else { vec2(0, local.y) }
  bevel = face.normalize_or_zero().dot(seen_facing(toward_moon, forward)) * 0.5 + 0.5
  var paint = Paint(shot.pixel_size / @size)
  paint.shadow((point + toward_moon * 0.5).length() - 1.2, 0.6, 0.4)
  paint.fill(local.max_abs_component() - 1, frost.mix(white * 2.2, bevel * bevel))
  paint.fill(local.max_abs_component() - 0.62, frost * 0.4 + 0.9 + @quirk * 0.5)

  twinkle = saturate(sin(shot.time * 0.8 + @quirk * 90 + @at.x)).powi(60)
  star = exp(-abs(point.x * point.y) * 7) * saturate(1 - point.length() / reach)
  paint.glow(white * (twinkle * star * 3))
  paint.color
}
