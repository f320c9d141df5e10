// Landmarks in maze 1, which night 1 is played in and free play opens on.
import shading { Vec2 }
import ../rules/hex { Room }
import ../world { World }
import ./playing { DoorNumber }

// The first two heaps start here, and each has free rooms to its west.
pub const first_room = Room { column: 4, row: 2 }
pub const second_room = Room { column: 7, row: -4 }

// Left alone, the first heap runs out at this tick, and its replacement falls in `fresh_room`.
pub const first_runs_out = 8633
pub const fresh_room = Room { column: 2, row: -2 }

pub fn west_of(room: Room, by: Int) -> Room { Room { column: room.column - by, row: room.row } }

const posts: List<Vec2> = World(1).barriers.map(barrier => barrier.hinge)

// Where a door's post is.
pub fn post(door: DoorNumber) -> Vec2 { posts[door - 1] }
