// How the ants are seen to move. The rules move an ant in straight lines, and its body follows a
// moment behind, which rounds off the corners.
import math { tau }
import shading { Vec2, direction, fract, mix, modulo, random, sin }
import ../rules/ant { Ant, passage_length }
import ../rules/hex { nest }
import ./layout
import ./paint { seen_facing }

const elbow_room = 0.2

// An ant can't be pushed farther than this from where it would have been, so it stays in its lane.
const most_give = 0.16

// `lead` runs a little ahead of the body, `aside` keeps it to one side of the lane, and `give` is
// how far a crowd has pushed it. `size` is the distance from the ant's waist to its jaws.
pub type Body {
  pub readonly at: Vec2 = Vec2.zero(),
  pub readonly forward: Vec2,
  pub readonly is_scout: Bool,
  pub readonly has_grain: Bool = false,
  lead: Vec2 = Vec2.zero(),
  aside: Vec2 = Vec2.zero(),
  give: Vec2 = Vec2.zero(),
  pub readonly size: F32 = 0,
  pub readonly stride: F32 = 0,
  pub readonly quirk: F32,
}

pub fn Body.new(ant: Ant, number: Int) -> Body {
  Body { forward: direction(F32(number)), is_scout: ant.caste == :scout, quirk: random(number) }
}

pub fn Body.follow(edit self, ant: Ant) {
  goal = match ant.place {
    :standing(room, _) => layout.center(room)
    :walking(branch, progress) => {
      fraction = F32(progress) / F32(passage_length)

      // Ants keep to the right, so that the two streams on a road can be told apart.
      weave = sin((fraction + @quirk * 7) * tau) * 0.035
      @aside = layout.heading(branch).perpendicular() * (0.04 + @quirk * 0.11 + weave)
      layout.along(branch, fraction)
    }
  }

  @lead = @lead.mix(goal + @aside, 0.18)
  @move_by((@lead + @give - @at) * 0.18)
  @has_grain = ant.has_grain

  // It shrinks away as it goes down the nest's hole.
  is_indoors = ant.place is :standing(room, _) and room == nest
  full_size: F32 = if @is_scout { 0.17 } else { 0.125 + fract(@quirk * 13) * 0.025 }
  @size = mix(@size, if is_indoors { 0 } else { full_size }, 0.07)
}

fn Body.move_by(edit self, motion: Vec2) {
  @at += motion
  @stride = modulo(@stride + motion.length() * 24, tau)
  if motion.length() > 0.005 {
    wanted = seen_facing(motion, @forward)
    @forward = @forward.rotate(direction(wanted.y.atan2(wanted.x) * 0.3)).normalize_or_zero()
  }
}

// Has ants in a crowd make way for each other. The rules know nothing of this.
pub fn jostle(edit bodies: [Body]) {
  places = bodies.map(body => body.at)
  for edit body in bodies {
    var push = Vec2.zero()
    for place in places {
      if (place.x - body.at.x).abs() > elbow_room or (place.y - body.at.y).abs() > elbow_room {
        continue
      }

      apart = body.at - place
      push += apart.normalize_or_zero() * max(elbow_room - apart.length(), 0)
    }

    body.give_way(push * 2.5)
  }
}

// There's less space to the side than there is ahead and behind.
fn Body.give_way(edit self, push: Vec2) {
  limited = push * (most_give / max(push.length(), most_give))
  wanted = limited.mix(@forward * limited.dot(@forward), 0.6)
  @give = @give.mix(wanted, 0.15)
}
