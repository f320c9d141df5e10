// The few words that float over a place in the maze.
import shading { Vec2 }
import ../game
import ../player { Reason, Subject }
import ../refusals

// It's above its place in the maze, where a finger won't hide it.
pub view Tag(at: Vec2, is_refused: Bool, children: view()) {
  point = game.viewport.to_window(at)

  <p
    class.refused={is_refused}
    style.--x="{point.x}px"
    style.--y="{point.y - game.viewport.scale() * 0.45}px"
  >
    children()
  </p>
}

fn explain(reason: Reason) -> Text {
  match reason {
    :of_move(:taken) => "That room is taken by another heap."
    :of_move(:too_dear(cost, sparks)) => "That takes {cost} sparks, and you have {sparks}."
    :last_free_door => "The last free door can't be pinned."
  }
}

expect explain(:of_move(:taken)) == "That room is taken by another heap."

pub view RefusalTag(subject: Subject) {
  if refusals.shown.get(subject) is some(refused) {
    <Tag at={refused.at} is_refused={true}>{explain(refused.why)}</Tag>
  }
}

pub view Prizes() {
  for k, prize in game.world.prizes key k {
    point = game.viewport.to_window(prize.at)
    <p
      class="prize"
      style.--x="{point.x}px"
      style.--y="{point.y - 8 - prize.age * 24}px"
      style.opacity="{min((1 - prize.age) * 4, 1)}"
    >
      "+1 spark"
    </p>
  }
}
