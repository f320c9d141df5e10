// The maze is laid out on a honeycomb, where each room has six neighbors.

// The sides go clockwise, and each gives the step to the room beyond it.
pub table Side | columns: Int | rows: Int {
  east         | 1            | 0
  south_east   | 0            | 1
  south_west   | -1           | 1
  west         | -1           | 0
  north_west   | 0            | -1
  north_east   | 1            | -1
}

pub fn Side.clockwise(self) -> Side { Side.all[(Int(self) + 1) % 6] }

pub fn Side.opposite(self) -> Side { Side.all[(Int(self) + 3) % 6] }

// Columns slant: each row lies half a room to the right of the one above it.
pub data Room { column: Int, row: Int }

pub const nest = Room { column: 0, row: 0 }

// How many steps apart two rooms would be if there were no walls.
pub fn Room.distance_to(self, other: Room) -> Int {
  (columns, rows) = (other.column - @column, other.row - @row)
  (columns.abs() + rows.abs() + (columns + rows).abs()) / 2
}

// One way out of a room. A passage is two branches, one from each of its ends.
pub data Branch { room: Room, side: Side }

pub fn Room.branches(self) -> List<Branch> { Side.all.map(side => Branch { room: self, side }) }

// The room that this branch leads to.
pub fn Branch.end(self) -> Room {
  Room { column: @room.column + @side.columns, row: @room.row + @side.rows }
}

// Unlike `end`, this can't overflow, so a claim can ask it of every branch.
pub spec fn Branch.leads_to(self, room: Room) -> Bool {
  room.column == @room.column + @side.columns and room.row == @room.row + @side.rows
}

// The same passage, entered from its other end.
pub fn Branch.reversed(self) -> Branch {
  claim result.room == @end() and result.end() == @room

  Branch { room: @end(), side: @side.opposite() }
}

expect nest.branches().all(branch => branch.end().distance_to(nest) == 1)
expect Room { column: 2, row: -3 }.distance_to(Room { column: -2, row: -1 }) == 4
expect Side.north_east.clockwise() == :east
