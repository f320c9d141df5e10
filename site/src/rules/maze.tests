import ./samples {
  cellar, dead_end, fork, pantry, played_maze, porch, small_maze, steps_from_nest, to_cellar,
  to_fork, to_pantry, to_porch,
}

test "a door shuts one passage from both ends as it opens the other" {
  var small = small_maze()
  expect small.open_branches(porch) == [to_pantry, to_porch.reversed()]
  expect small.open_branches(cellar).is_empty()
  small.turn(0)
  expect small.open_branches(porch) == [to_cellar, to_porch.reversed()]
  expect small.open_branches(pantry).is_empty()
}

test "the way home goes through open passages only" {
  ways = small_maze().ways_home()
  expect ways.route(pantry) == [to_pantry, to_porch, to_fork].map(branch => branch.reversed())
  expect ways.route(cellar) is none
  expect ways.route(nest)?.size == 0
}

test "the way home takes a short cut when there is one" {
  var small = small_maze()
  small.turn(0)
  expect small.ways_home().route(cellar)?.size == 3
  small.dig(Branch { room: fork, side: :south_east })
  small.dig(Branch { room: cellar, side: :west })
  small.dig(Branch { room: cellar, side: :north_east })
  expect small.ways_home().route(pantry)?.size == 4
  small.turn(0)
  expect small.ways_home().route(pantry)?.size == 3
}

test "a fork has three passages, even if one is shut" {
  expect [nest, fork, dead_end, porch, pantry].filter(room => small_maze().is_fork(room))
    == [fork, porch]
}

test "however the doors stand, each way home is open, unbroken and as short as any" (
  seed: u32,
  turned: [Bool; 8],
) {
  played = played_maze(seed, turned)
  (ways, steps) = (played.ways_home(), steps_from_nest(played))
  for room in played.rooms() {
    expect ways.route(room)?.size == steps.get(room)
    var reached = room
    route = ways.route(room) else continue
    for step in route {
      expect step.room == reached and played.is_open(step)
      reached = step.end()
    }

    expect reached == nest
  }
}
