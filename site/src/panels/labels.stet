// A label under each heap, which says how much is left and why the ants may not be coming.
import ../game
import ../rules/outlook { Access, access_to }
import ../scene/layout { center }

table remark(access: Access) -> Str {
  :clear    => ""
  :warned   => " · behind a warning"
  :shut_off => " · shut off"
}

pub view HeapLabels() {
  <ul aria-label="Grains in each heap">
    for k, heap in game.world.colony.sugar.heaps key k {
      access = access_to(heap.room, game.world.colony.ways, game.world.colony.scents)
      point = game.viewport.to_window(center(heap.room))
      <li
        data-access={access.name}
        style.--x="{point.x}px"
        style.top="{point.y + game.viewport.scale() * 0.36}px"
      >
        "{heap.grains}{remark(access)}"
      </li>
    }
  </ul>
}
