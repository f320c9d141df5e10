import random
import ./ant { ant_in }
import ./hex { Branch }
import ./sugar { Sugar }
import ./samples {
  cellar, dead_end, pantry, played_maze, small_maze, steps_from_nest, to_porch, porch, fork,
  to_pantry, long_way,
}

test "a room is clear, behind a warning or shut off" {
  var scents = Scents()
  scents.warn(to_porch)
  ways = small_maze().ways_home()
  expect [dead_end, pantry, cellar].map(room => access_to(room, ways, scents))
    == [:clear, :warned, :shut_off]
}

test "a forecast tells of a heap that's shut off before one that's let in" {
  expect forecast(small_maze(), 0, [cellar, pantry]) == :shuts_off
  expect forecast(small_maze(), 0, [cellar, dead_end]) == :lets_in
  expect forecast(small_maze(), 0, [dead_end]) == :same
}

test "a forecast counts the steps of a detour" {
  var small = small_maze()
  small.dig(Branch { room: cellar, side: :north_east })
  expect forecast(small, 0, [pantry]) == :lengthens(1)
  expect forecast(small, 0, [cellar]) == :shortens(1)
  expect forecast(small, 0, [cellar, pantry]) == :same
}

test "a forecast says what turning the door then does" (
  seed: u32,
  turned: [Bool; 8],
  picks: [u8; 3],
) {
  var played = played_maze(seed, turned)
  all_rooms = played.rooms()
  rooms = picks.map(pick => all_rooms[all_rooms.size - 1 - pick % all_rooms.size])
  for door in 0..played.doors.size {
    (said, before) = (forecast(played, door, rooms), steps_from_nest(played))
    played.turn(door)
    after = steps_from_nest(played)
    extra = rooms.sum(room => (after.get(room) else 0) - (before.get(room) else 0))
    if rooms.any(room => before.has(room) and not after.has(room)) {
      expect said == :shuts_off
    } else if rooms.any(room => after.has(room) and not before.has(room)) {
      expect said == :lets_in
    } else if extra > 0 {
      expect said == :lengthens(extra)
    } else if extra < 0 {
      expect said == :shortens(-extra)
    } else {
      expect said == :same
    }
  }
}

// The ants that are shut in, and then those that are held up.
fn counts(ants: [Ant], maze: Maze, scents: Scents) -> (Int, Int) {
  stranded = count_stranded(ants, maze, maze.ways_home(), scents)
  (stranded.shut_in, stranded.held_up)
}

test "only ants with a grain and no way home are counted, as shut in or else as held up" {
  var small = small_maze(), scents = Scents()
  var ants = List.filled(9, ant_in(pantry)) + List.filled(11, ant_in(cellar))
  for room in [cellar, pantry] {
    ants.extend([ant_in(room, caste: :scout), ant_in(room, has_grain: false)])
  }

  ants.push(ant_in(fork))
  scents.warn(to_porch)
  expect counts(ants, small, scents) == (12, 0)
  scents.warn(to_porch.reversed())
  expect counts(ants, small, scents) == (12, 9)
  ants.push(ant_in(porch))
  expect counts(ants, small, scents) == (12, 10)
  for step in long_way + [Branch { room: cellar, side: :west }] { small.dig(step) }
  expect counts(ants, small, scents) == (0, 0)
}

test "an ant is counted from the room that it last left, even while a door is turning it back" {
  var small = small_maze()
  var scents = Scents()
  var stock = Sugar()
  var rng = random.new(1)
  var one = ant_in(pantry)
  stock.spill(0, pantry)
  expect stock.pick_up(pantry)
  one.step(small, small.ways_home(), edit scents, edit stock, edit rng)
  small.turn(0)
  var headings = Set<Branch>()
  while one.place is :walking(branch, _) {
    headings.add(branch)
    expect counts([one], small, scents) == (1, 0)
    one.step(small, small.ways_home(), edit scents, edit stock, edit rng)
  }

  expect headings.keys() == [to_pantry.reversed(), to_pantry]
}
