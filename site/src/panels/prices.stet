// The sparks, where they're won and spent: what a move would cost, and why one was refused.
import shading { Vec2 }
import ../game
import ../rules/night { Refusal, price }
import ../scene/layout { center }

fn tag(cost: Int, refusal: Refusal?) -> Text {
  match refusal {
    some(:taken) => "{cost} sparks · room taken"
    some(:too_dear(_, _)) => "{cost} sparks · too dear"
    none => if cost == 0 { "Stay for free" } else { "Pay {cost} sparks" }
  }
}

expect tag(6, :taken) == "6 sparks · room taken"

fn explain(refusal: Refusal) -> Text {
  match refusal {
    :taken => "That room is taken by another heap."
    :too_dear(cost, sparks) => "That takes {cost} sparks, and you have {sparks}."
  }
}

expect explain(:taken) == "That room is taken by another heap."

pub view PriceTag() {
  <div id="price" role="status">
    if game.world.night is some(playing) and game.world.hand is some(held) {
      refusal = playing.refusal(game.world.colony, held.heap, held.room)
      <Tag at={center(held.room)} is_refused={refusal is not none}>
        {tag(price(game.world.colony, held.heap, held.room), refusal)}
      </Tag>
    } else if game.refused is some((room, why)) {
      <Tag at={center(room)} is_refused={true}>{explain(why)}</Tag>
    }
  </div>
}

pub view Prizes() {
  for k, prize in game.world.prizes key k {
    point = game.viewport.to_window(prize.at)
    <p
      class="prize"
      style.--x="{point.x}px"
      style.--y="{point.y - 8 - prize.age * 24}px"
      style.opacity="{min((1 - prize.age) * 4, 1)}"
    >
      "+1 spark"
    </p>
  }
}

// It's above its place in the maze, where a finger won't hide it.
pub view Tag(at: Vec2, is_refused: Bool, children: view()) {
  point = game.viewport.to_window(at)

  <p
    class.refused={is_refused}
    style.--x="{point.x}px"
    style.--y="{point.y - game.viewport.scale() * 0.45}px"
  >
    children()
  </p>
}
