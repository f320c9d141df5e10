import ./hex { Branch }
import ./samples { cellar, dead_end, pantry, small_maze, to_porch }

test "a room is clear, behind a warning or shut off" {
  var scents = Scents()
  scents.warn(to_porch)
  ways = small_maze().ways_home()
  expect [dead_end, pantry, cellar].map(room => access_to(room, ways, scents))
    == [:clear, :warned, :shut_off]
}

test "a forecast tells of a heap that's shut off before one that's let in" {
  expect forecast(small_maze(), 0, [cellar, pantry]) == :shuts_off
  expect forecast(small_maze(), 0, [cellar, dead_end]) == :lets_in
  expect forecast(small_maze(), 0, [dead_end]) == :same
}

test "a forecast counts the steps of a detour" {
  var small = small_maze()
  small.dig(Branch { room: cellar, side: :north_east })
  expect forecast(small, 0, [pantry]) == :lengthens(1)
  expect forecast(small, 0, [cellar]) == :shortens(1)
  expect forecast(small, 0, [cellar, pantry]) == :same
}
