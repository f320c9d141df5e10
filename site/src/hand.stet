// What the player's pointer touches, and the heap that it holds.
import shading { Vec2 }
import ./rules/colony { Colony, DoorId }
import ./rules/maze { Door }
import ./rules/sugar { HeapId }
import ./scene/layout { along, center, maze_reach }

const heap_reach = 0.36
const door_reach = 0.6

pub type Target = door(DoorId) | heap(HeapId) | ground(nearest: HeapId)

// Sugar can lie right beside a door, so it comes first. There's nothing to touch outside the maze.
pub fn target_at(point: Vec2, colony: Colony) -> Target? {
  (heap, to_heap) = try nearest(point, colony.sugar.heaps.map(one => center(one.room)))
  (door, to_door) = try nearest(point, colony.maze.doors.map(middle_of))
  if to_heap < heap_reach { return :heap(heap) }
  if to_door < door_reach { return :door(door) }
  if point == within_maze(point) { :ground(heap) } else { none }
}

fn middle_of(door: Door) -> Vec2 { along(door.shut, 0.5).mix(along(door.open, 0.5), 0.5) }

fn within_maze(point: Vec2) -> Vec2 { point.max(maze_reach * -1).min(maze_reach) }

// Which of the places is nearest, and how far away it is.
fn nearest(point: Vec2, places: [Vec2]) -> (Int, F32)? {
  place = try places.min_by(one => (one - point).length())
  (try places.find(place), (place - point).length())
}

pub data Hand { heap: HeapId, at: Vec2 }

// The heap hops from room to room under the hand, so the ants always find it where it's seen.
pub fn Hand.move_to(edit self, point: Vec2, edit colony: Colony) {
  @at = within_maze(point)
  rooms = colony.maze.rooms().filter(room => colony.has_space_for(@heap, room))
  if rooms.min_by(one => (center(one) - @at).length()) is some(room) {
    colony.move_heap(@heap, room)
  }
}
