// A pin on the post of each door that's pinned, and the reason why one can't be.
import icons { Icon }
import ../game
import ./tags { RefusalTag }

pub view Pins() {
  for door in game.world.colony.pinned key door {
    point = game.viewport.to_window(game.world.barriers[door].hinge)
    <div
      class="pin"
      role="img"
      aria-label="Door {door + 1} is pinned"
      style.left="{point.x}px"
      style.top="{point.y}px"
      style.--room="{game.viewport.scale()}px"
    >
      <Icon name={icons.pin}/>
    </div>
  }
}

pub view PinRefusal() {
  <div id="pin-refusal" role="status"><RefusalTag subject={:pin}/></div>
}
