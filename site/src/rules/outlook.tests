import ./hex { Branch }
import ./samples { cellar, dead_end, pantry, played_maze, small_maze, steps_from_nest, to_porch }

test "a room is clear, behind a warning or shut off" {
  var scents = Scents()
  scents.warn(to_porch)
  ways = small_maze().ways_home()
  expect [dead_end, pantry, cellar].map(room => access_to(room, ways, scents))
    == [:clear, :warned, :shut_off]
}

test "a forecast tells of a heap that's shut off before one that's let in" {
  expect forecast(small_maze(), 0, [cellar, pantry]) == :shuts_off
  expect forecast(small_maze(), 0, [cellar, dead_end]) == :lets_in
  expect forecast(small_maze(), 0, [dead_end]) == :same
}

test "a forecast counts the steps of a detour" {
  var small = small_maze()
  small.dig(Branch { room: cellar, side: :north_east })
  expect forecast(small, 0, [pantry]) == :lengthens(1)
  expect forecast(small, 0, [cellar]) == :shortens(1)
  expect forecast(small, 0, [cellar, pantry]) == :same
}

test "a forecast says what turning the door then does" (
  seed: u32,
  turned: [Bool; 8],
  picks: [u8; 3],
) {
  var played = played_maze(seed, turned)
  all_rooms = played.rooms()
  rooms = picks.map(pick => all_rooms[all_rooms.size - 1 - pick % all_rooms.size])
  for door in 0..played.doors.size {
    (said, before) = (forecast(played, door, rooms), steps_from_nest(played))
    played.turn(door)
    after = steps_from_nest(played)
    extra = rooms.sum(room => (after.get(room) else 0) - (before.get(room) else 0))
    if rooms.any(room => before.has(room) and not after.has(room)) {
      expect said == :shuts_off
    } else if rooms.any(room => after.has(room) and not before.has(room)) {
      expect said == :lets_in
    } else if extra > 0 {
      expect said == :lengthens(extra)
    } else if extra < 0 {
      expect said == :shortens(-extra)
    } else {
      expect said == :same
    }
  }
}
