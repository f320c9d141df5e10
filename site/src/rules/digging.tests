import ./samples { played_maze }

const rooms_besides_nest = 126

test "a new maze has exactly one open way to each room" (seed: u32) {
  var rng = random.new(seed)
  dug = dig_maze(edit rng)
  expect dug.ways_home().rooms().size == rooms_besides_nest
  expect dug.dug.size / 2 - dug.doors.size == rooms_besides_nest
}

test "a new maze has eight doors, and turning any one of them cuts nothing off" (seed: u32) {
  var rng = random.new(seed)
  var dug = dig_maze(edit rng)
  expect dug.doors.size == 8
  for door in 0..dug.doors.size {
    dug.turn(door)
    expect dug.ways_home().rooms().size == rooms_besides_nest
    dug.turn(door)
  }
}

test "however the doors stand, each shuts one of two neighboring passages and leaves the other open" (
  seed: u32,
  turned: [Bool; 8],
) {
  dug = played_maze(seed, turned)
  for door in dug.doors {
    expect door.shut.room == door.open.room and door.shut.end().distance_to(door.open.end()) == 1
    expect dug.is_open(door.open) and dug.is_open(door.open.reversed())
    expect not dug.is_open(door.shut) and not dug.is_open(door.shut.reversed())
  }
}
