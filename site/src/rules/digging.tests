const rooms_besides_nest = 126

test "a new maze has exactly one open way to each room" (seed: u32) {
  var rng = random.new(seed)
  dug = dig_maze(edit rng)
  expect dug.ways_home().rooms().size == rooms_besides_nest
  expect dug.dug.size / 2 - dug.doors.size == rooms_besides_nest
}

test "a new maze has eight doors, and turning any one of them cuts nothing off" (seed: u32) {
  var rng = random.new(seed)
  var dug = dig_maze(edit rng)
  expect dug.doors.size == 8
  for door in 0..dug.doors.size {
    dug.turn(door)
    expect dug.ways_home().rooms().size == rooms_besides_nest
    dug.turn(door)
  }
}
