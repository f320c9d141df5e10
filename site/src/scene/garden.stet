// The player's reward. While deliveries flow, flowers open in a ring that spreads from the nest,
// and fireflies come out over them.
import gpu
import graphics { RenderPass }
import shading {
  Quad, Rgba, Vec2, abs, cos, direction, exp, mix, noise, random, sin, smoothstep, srgb, vec2,
  white,
}
import ../rules/flow { Flow, goal }
import ../rules/hex { nest }
import ../rules/maze { Maze }
import ./layout
import ./light { Lamp }
import ./paint { Paint, Shot, toward_moon }

const pink = srgb(0xf06a9a)
const sky_blue = srgb(0x5a9cf0)
const pollen = srgb(0xffd860)
const firefly_green = srgb(0xc8ff6a)

const firefly_count = 26

// Every flower is open once the bloom has spread this far.
const full_bloom = 10

pub data Flower { at: Vec2, quirk: F32 }

// `bloom` is how far from the nest the flowers are open.
pub type Garden { pub readonly flowers: List<Flower>, pub readonly bloom: F32 = 0 }

// Flowers grow halfway between rooms that have no passage, which is the middle of a bank.
pub fn Garden.new(maze: Maze) -> Garden {
  walls = maze.rooms().flat_map(room => room.branches()).filter(branch => not maze.dug.has(branch))
  var flowers = List<Flower>()
  for k, wall in walls {
    if random(3 * k) > 0.42 or wall.room == nest or wall.end() == nest { continue }
    sideways = layout.heading(wall).perpendicular() * (random(3 * k + 1) * 0.14)
    flowers.push(Flower { at: layout.along(wall, 0.5) + sideways, quirk: random(3 * k + 2) })
  }

  Garden { flowers }
}

// A trickle opens the nearest flowers, but it takes a minute's streak to open them all.
pub fn Garden.follow(edit self, flow: Flow) {
  earned = 4 * F32(min(flow.rate(), goal)) / F32(goal) + F32(flow.streak) / 10
  @bloom = mix(@bloom, min(earned, full_bloom), if earned > @bloom { 0.02 } else { 0.002 })
}

fn openness(bloom: F32, place: Vec2) -> F32 { smoothstep(0, 1.5, bloom - place.length()) }

// Fireflies have no state, since the time alone says where each one is.
pub fn Garden.fireflies(self, time: F32) -> List<Lamp> {
  List.filled_by(firefly_count, k => {
    home = (vec2(random(2 * k), random(2 * k + 1)) * 2 - 1) * layout.maze_reach * 1.05
    drift =
      vec2(noise(vec2(F32(k) * 3, time * 0.2)), noise(vec2(time * 0.2, F32(k) * 3 + 90))) - 0.5
    blink = smoothstep(-0.4, 0.8, sin(time * 0.9 + F32(k) * 2.4))
    Lamp {
      at: home + drift * 3,
      radius: 0.7,
      color: firefly_green * (blink * openness(@bloom, home)),
    }
  })
}

pub fn Garden.draw_fireflies(self, edit pass: RenderPass, shot: Shot) {
  pass.draw_quads(
    gpu.Buffer.of(@fireflies(shot.time)),
    :add,
    firefly => Quad.square(firefly.at, 0.15),
    (pixel, firefly) => (firefly.color * (exp((pixel.uv - 0.5).length() * -18) * 6)).opaque(),
  )
}

const reach = 1.5

pub fn Garden.draw_flowers(self, edit pass: RenderPass, shot: Shot) {
  bloom = @bloom
  pass.draw_quads(
    gpu.Buffer.of(@flowers),
    :premultiplied,
    flower => Quad.square(flower.at, flower.radius(bloom) * reach),
    (pixel, flower) => flower.color_at((pixel.uv * 2 - 1) * reach, bloom, shot),
  )
}

fn Flower.radius(self, bloom: F32) -> F32 {
  (0.065 + @quirk * @quirk * 0.06) * openness(bloom, @at)
}

fn Flower.color_at(self, point: Vec2, bloom: F32, shot: Shot) -> Rgba {
  breeze = sin(shot.time * 0.8 + @at.x * 0.7) * 0.15
  turned = point.rotate(direction(@quirk * 40 + openness(bloom, @at) * 1.5 + breeze))
  petal = abs(cos(turned.y.atan2(turned.x) * 2.5))
  color = if @quirk > 0.5 { pink } else { sky_blue }
  var paint = Paint(shot.pixel_size / max(@radius(bloom), 0.001))
  paint.shadow((point + toward_moon * 0.2).length() - 0.9, 0.35, 0.6)
  paint.fill(
    point.length() - 0.5 - petal * 0.5,
    color.mix(white, point.length_squared() * 0.2) * (0.25 + petal * 0.35),
  )
  paint.fill(point.length() - 0.22, pollen * 0.8)
  paint.color
}
