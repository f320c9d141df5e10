// Playing a world that has no page.
import shading { Vec2, vec2 }
import ../player { Deed, Player }
import ../rules/hex { Room }
import ../rules/sugar { HeapId }
import ../scene/layout { center }
import ../world { World }

// The helpers number the doors from 1, as the page does. The colony's own DoorId is one less.
pub type DoorNumber = Int where 1 <= it <= 8

// A place for a test to generate. It's in tenths of a room from the nest, so some are far outside
// the maze.
pub data Spot { x: i8, y: i8 }

pub fn Spot.point(self) -> Vec2 { vec2(F32(@x), F32(@y)) / 10 }

pub fn sparks_of(world: World) -> Int { world.night?.sparks else panic("it isn't a night") }

pub fn rooms_of(world: World) -> List<Room> { world.colony.sugar.heaps.map(heap => heap.room) }

// These tests have just one pointer, and seldom care when a deed is done or how it's answered.
pub fn act(edit player: Player, edit world: World, deed: Deed, now: Duration = 0s) {
  _ = player.act(edit world, deed, now)
}

pub fn down_at(place: Vec2) -> Deed { :pointer_down(1, place) }

pub const pointer_up = Deed.pointer_up(1)

// Presses a place, and returns the player, whose pointer is still down.
pub fn press(edit world: World, place: Vec2, now: Duration = 0s) -> Player {
  var player = Player()
  act(edit player, edit world, down_at(place), now: now)
  player
}

// Presses a heap, and drags it to a room without releasing it.
pub fn hold(edit world: World, heap: HeapId, room: Room) {
  from = center(world.colony.sugar.heaps[heap].room)
  var player = press(edit world, from)
  act(edit player, edit world, :drag(center(room)))
}

// Makes a short press on a door.
pub fn pick(edit world: World, door: DoorNumber) {
  hinge = copy world.barriers[door - 1].hinge
  var player = press(edit world, hinge)
  act(edit player, edit world, pointer_up)
}

pub fn long_press(edit world: World, door: DoorNumber) {
  hinge = copy world.barriers[door - 1].hinge
  var player = press(edit world, hinge)
  act(edit player, edit world, pointer_up, now: 500ms)
}

pub fn run_to(edit world: World, tick: Int) {
  for _ in world.colony.ticks..tick { world.step() }
}
