import ../rules/hex { Branch, Room, Side }

fn Barrier.lies_across(self, branch: Branch) -> Bool {
  (@hinge + @tip(@swing) / 2 - layout.along(branch, 0.5)).length() < 0.01
}

test "an arm lies across the passage that's shut, and soon swings to the other" {
  (room, side) = (Room { column: 2, row: -1 }, Side.all[each(0..6)])
  var door = Door { shut: Branch { room, side }, open: Branch { room, side: side.clockwise() } }
  var barrier = Barrier(door)
  for _ in 0..3 {
    expect barrier.lies_across(door.shut)
    door = door.turned()
    for _ in 0..90 { barrier.follow(door, none) }
  }
}
