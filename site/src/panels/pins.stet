// A pin on the post of each door that's pinned, and the reason why one can't be.
import icons { Icon }
import ../game
import ./prices { Tag }

pub view Pins() {
  for door in game.world.colony.pinned key door {
    point = game.viewport.to_window(game.world.barriers[door].hinge)
    <div
      class="pin"
      role="img"
      aria-label="Door {door + 1} is pinned"
      style.left="{point.x}px"
      style.top="{point.y}px"
      style.--room="{game.viewport.scale()}px"
    >
      <Icon name={icons.pin}/>
    </div>
  }
}

// The last free door is always the lit one.
pub view PinRefusal() {
  <div id="pin-refusal" role="status">
    if game.world.refused_pins > 0 {
      <Tag at={game.world.barriers[game.world.colony.next_door()].hinge} is_refused={true}>
        "The last free door can't be pinned."
      </Tag>
    }
  </div>
}
