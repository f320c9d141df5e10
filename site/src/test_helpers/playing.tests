// Playing a world that has no page.
import ../rules/colony { DoorId }
import ../rules/hex { Room }
import ../rules/sugar { HeapId }
import ../scene/layout { center }
import ../world { World }

pub fn sparks_of(world: World) -> Int { world.night?.sparks else panic("it isn't a night") }

pub fn rooms_of(world: World) -> List<Room> { world.colony.sugar.heaps.map(heap => heap.room) }

pub fn lit_door(world: World) -> DoorId { world.colony.next_door() }

// Presses a heap, and drags it to a room without releasing it.
pub fn hold(edit world: World, heap: HeapId, room: Room) {
  world.press(center(world.colony.sugar.heaps[heap].room))
  world.drag(center(room))
}

// Makes a short press on a door.
pub fn pick(edit world: World, door: DoorId) {
  world.press(world.barriers[door].hinge)
  world.release_door()
}

pub fn long_press(edit world: World, door: DoorId) {
  world.catch_up(0s)
  world.press(world.barriers[door].hinge)
  world.catch_up(500ms)
  world.release_door()
}

pub fn run_to(edit world: World, tick: Int) {
  for _ in world.colony.ticks..tick { world.step() }
}
