// Playing a world that has no page.
import shading { Vec2, vec2 }
import ../rules/hex { Room }
import ../rules/sugar { HeapId }
import ../scene/layout { center }
import ../world { World }

// The helpers number the doors from 1, as the page does. The colony's own DoorId is one less.
pub type DoorNumber = Int where 1 <= it <= 8

// A place for a test to generate. It's in tenths of a room from the nest, so some are far outside
// the maze.
pub data Spot { x: i8, y: i8 }

pub fn Spot.point(self) -> Vec2 { vec2(F32(@x), F32(@y)) / 10 }

pub fn sparks_of(world: World) -> Int { world.night?.sparks else panic("it isn't a night") }

pub fn rooms_of(world: World) -> List<Room> { world.colony.sugar.heaps.map(heap => heap.room) }

// Presses a heap, and drags it to a room without releasing it.
pub fn hold(edit world: World, heap: HeapId, room: Room) {
  world.press(center(world.colony.sugar.heaps[heap].room))
  world.drag(center(room))
}

// Makes a short press on a door.
pub fn pick(edit world: World, door: DoorNumber) {
  world.press(world.barriers[door - 1].hinge)
  world.release_door()
}

pub fn long_press(edit world: World, door: DoorNumber) {
  world.catch_up(0s)
  world.press(world.barriers[door - 1].hinge)
  world.catch_up(500ms)
  world.release_door()
}

pub fn run_to(edit world: World, tick: Int) {
  for _ in world.colony.ticks..tick { world.step() }
}
