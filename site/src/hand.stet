// What the player's pointer touches, and the heap that it holds.
import shading { Vec2, vec2 }
import ./rules/colony { Colony, DoorId }
import ./rules/hex { Room }
import ./rules/maze { Door }
import ./rules/sugar { HeapId }
import ./scene/layout { along, center, maze_reach }
import ./scene/paint { seen_facing }

const heap_reach = 0.36
const door_reach = 0.6

pub type Target = door(DoorId) | heap(HeapId) | ground(nearest: HeapId)

// Sugar can lie right beside a door, so it comes first. There's nothing to touch outside the maze.
pub fn target_at(point: Vec2, colony: Colony) -> Target? {
  (heap, to_heap) = try nearest(point, colony.sugar.heaps.map(one => center(one.room)))
  (door, to_door) = try nearest(point, colony.maze.doors.map(middle_of))
  if to_heap < heap_reach { return :heap(heap) }
  if to_door < door_reach { return :door(door) }
  if point == within_maze(point) { :ground(heap) } else { none }
}

fn middle_of(door: Door) -> Vec2 { along(door.shut, 0.5).mix(along(door.open, 0.5), 0.5) }

fn within_maze(point: Vec2) -> Vec2 { point.max(maze_reach * -1).min(maze_reach) }

// Which of the places is nearest, and how far away it is.
fn nearest(point: Vec2, places: [Vec2]) -> (Int, F32)? {
  place = try places.min_by(one => (one - point).length())
  (try places.find(place), (place - point).length())
}

// `room` is where the heap is wanted: the free room that was nearest when the hand last moved.
pub data Hand { heap: HeapId, at: Vec2, room: Room }

fn Hand.free_rooms(self, colony: Colony) -> List<Room> {
  colony.maze.rooms().filter(room => colony.has_space_for(@heap, room))
}

pub fn Hand.move_to(edit self, point: Vec2, colony: Colony) {
  @at = within_maze(point)
  if @free_rooms(colony).min_by(one => (center(one) - @at).length()) is some(room) { @room = room }
}

// This takes in the rooms that are half a room to the side, but not those in the next row.
const line_reach = 0.7

// Goes to the first free room in a direction, if there is one.
pub fn Hand.nudge(edit self, direction: Vec2, colony: Colony) {
  from = center(@room)
  in_line = @free_rooms(colony).map(center).filter(place => {
    offset = seen_facing(place - from, direction)
    offset.x > 0 and offset.y.abs() < line_reach
  })

  // The next row has two rooms that are equally near. Leaning right and left in turn keeps the heap
  // from drifting sideways.
  leaning = vec2(from.x.floor() + 0.25, from.y)
  if in_line.min_by(one => (one - leaning).length()) is some(place) { @move_to(place, colony) }
}
