// Digs a new maze, and hangs its doors where they'll make a difference.
import random { Rng }
import ./hex { Branch, Room, Side, nest }
import ./maze { Door, Maze, WaysHome, passes }

pub const door_count = 8

// The field reaches this many rooms to each side of the nest, and this many rows above and below.
pub const half_width = 7
pub const half_height = 4

// The field is a rectangle with its corners cut off.
fn is_in_field(room: Room) -> Bool {
  (half_steps_across, rows) = ((2 * room.column + room.row).abs(), room.row.abs())
  half_steps_across <= 2 * half_width
    and rows <= half_height
    and room.distance_to(nest) <= half_width + 1
}

// A maze that hasn't a good place for every door is thrown away.
pub fn dig_maze(edit rng: Rng) -> Maze {
  claim result.doors.size == door_count

  loop {
    var dug = dig_burrows(edit rng)
    hang_doors(edit dug, edit rng)
    if dug.doors.size == door_count { return dug }
  }
}

// Three burrows leave the nest, and take turns to grow until they fill the field. They never meet,
// so there's exactly one way to each room.
fn dig_burrows(edit rng: Rng) -> Maze {
  var dug = Maze(), burrows = List<List<Branch>>()
  for side in [Side.east, Side.south_west, Side.north_west] {
    dug.dig(Branch { room: nest, side })
    burrows.push([Branch { room: nest, side }])
  }

  while burrows.any(tips => not tips.is_empty()) {
    for edit tips in burrows { extend(edit dug, edit tips, edit rng) }
  }

  dug
}

// Digs on from one of a burrow's tips, or drops a tip that has nowhere left to go. The newest tip
// makes a road longer, and an older one makes a fork.
fn extend(edit dug: Maze, edit tips: List<Branch>, edit rng: Rng) {
  if tips.is_empty() { return }
  index = if rng.chance(0.7) { tips.size - 1 } else { rng.below(tips.size) }
  tip = tips[index]
  onward =
    tip.end().branches().filter(next => is_in_field(next.end()) and not dug.has_room(next.end()))
  gentle = onward.filter(next => next.end().distance_to(tip.room) == 2)
  if rng.choice(if gentle.is_empty() { onward } else { gentle }) is some(next) {
    dug.dig(next)
    tips.push(next)
  } else {
    _ = tips.remove(index)
  }
}

fn hang_doors(edit dug: Maze, edit rng: Rng) {
  ways = dug.ways_home()
  var places = possible_doors(dug, ways.rooms())
  rng.shuffle(edit places)
  for door in places {
    if dug.doors.size == door_count { return }
    has_space = dug.doors.all(other => other.open.room.distance_to(door.open.room) >= 3)
    if has_space and is_worth_hanging(door, ways) { dug.hang(door) }
  }
}

// A door can go wherever a passage is next to a wall that has a room behind it.
fn possible_doors(dug: Maze, rooms: [Room]) -> List<Door> {
  var doors = List<Door>()
  for room in rooms.filter(room => room.distance_to(nest) >= 2) {
    for one in room.branches() {
      door = Door { open: one, shut: Branch { room, side: one.side.clockwise() } }
      doors.extend([door, door.turned()])
    }
  }

  doors.filter(
    door => dug.is_open(door.open) and not dug.is_open(door.shut) and is_in_field(door.shut.end())
  )
}

// A good door shuts the way into a fair part of the maze, and opens a very different way into it.
fn is_worth_hanging(door: Door, ways: WaysHome) -> Bool {
  (near, far) = (route_home(door.shut.room, ways), route_home(door.shut.end(), ways))
  if passes(near, door.open) == passes(far, door.open) { return false }

  detour = near.count(step => not far.has(step)) + far.count(step => not near.has(step))
  detour >= 8 and 4 <= ways.rooms().count(room => passes(route_home(room, ways), door.open)) <= 24
}

fn route_home(room: Room, ways: WaysHome) -> List<Branch> {
  ways.route(room) else panic("the burrows reach every room")
}
