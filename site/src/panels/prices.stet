// What a move would cost, or else why the last one was refused.
import ../game
import ../rules/night { Refusal, price }
import ../scene/layout { center }
import ./tags { RefusalTag, Tag }

fn tag(cost: Int, refusal: Refusal?) -> Text {
  match refusal {
    some(:taken) => "{cost} sparks · room taken"
    some(:too_dear(_, _)) => "{cost} sparks · too dear"
    none => if cost == 0 { "Stay for free" } else { "Pay {cost} sparks" }
  }
}

expect tag(6, :taken) == "6 sparks · room taken"

pub view PriceTag() {
  <div id="price" role="status">
    if game.world.night is some(playing) and game.world.hand is some(held) {
      refusal = playing.refusal(game.world.colony, held.heap, held.room)
      <Tag at={center(held.room)} is_refused={refusal is not none}>
        {tag(price(game.world.colony, held.heap, held.room), refusal)}
      </Tag>
    } else {
      <RefusalTag subject={:move}/>
    }
  </div>
}
