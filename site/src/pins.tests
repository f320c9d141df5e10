// Pins, in a world with no page. Doors are numbered from 1 here, as they are for the player.
import ./player { lit_door, pick, sparks_of }
import ./world { World }

// Plays until a second of the colony's time, and lists the doors that turned.
fn turns_until(edit world: World, second: Int) -> List<Int> {
  var turns = List<Int>()
  for _ in world.colony.ticks..second * 60 {
    before = copy world.colony.maze.doors
    world.step()
    for k, door in world.colony.maze.doors {
      if door != before[k] { turns.push(k + 1) }
    }
  }

  turns
}

fn pins(world: World) -> List<Int> { world.colony.pinned.map(door => door + 1) }

fn lit(world: World) -> Int { lit_door(world) + 1 }

test "with no pin, night 1's doors take turns, and it delivers 576" {
  var world = World.for_night(1)
  expect turns_until(edit world, 180) == [1, 2, 3, 4, 5, 6, 7, 8, 1, 2, 3, 4]
  expect world.colony.sugar.delivered == 576
}

test "with door 1 pinned from the start, for no sparks, night 1 delivers 799" {
  var world = World.for_night(1)
  world.pin_lit_door()
  expect pins(world) == [1] and lit(world) == 2 and sparks_of(world) == 10
  expect turns_until(edit world, 180) == [2, 3, 4, 5, 6, 7, 8, 2, 3, 4, 5, 6]
  expect world.colony.sugar.delivered == 799
}

test "with door 3 pinned at 39 seconds, door 4 takes its turn, and night 1 delivers 625" {
  var world = World.for_night(1)
  expect turns_until(edit world, 39) == [1, 2] and lit(world) == 3
  world.pin_lit_door()
  expect lit(world) == 4 and world.colony.ticks_to_turn() == 6 * 60
  expect turns_until(edit world, 180) == [4, 5, 6, 7, 8, 1, 2, 4, 5, 6]
  expect world.colony.sugar.delivered == 625
}

test "a short press frees door 1 and lights it, and night 1 delivers 670" {
  var world = World.for_night(1)
  world.pin_lit_door()
  expect turns_until(edit world, 20) == [2]
  pick(edit world, 0)
  expect pins(world) == [] and lit(world) == 1
  expect turns_until(edit world, 180) == [1, 3, 4, 5, 6, 7, 8, 2, 1, 3, 4]
  expect world.colony.sugar.delivered == 670
}

test "the key for another door passes over pins, even when that leaves one door or none" {
  var world = World(1), lights = List<Int>()
  for _ in 0..2 {
    world.choose_another_door()
    world.pin_lit_door()
  }

  expect pins(world) == [2, 3] and lit(world) == 1
  for _ in 0..6 {
    world.choose_another_door()
    lights.push(lit(world))
  }

  expect lights == [4, 5, 6, 7, 8, 1] and pins(world) == [2, 3]
  for _ in 0..5 { world.pin_lit_door() }
  last = lit(world)
  world.choose_another_door()
  expect lit(world) == last and pins(world).size == 7
  for _ in 0..2 { world.pin_lit_door() }
  world.choose_another_door()
  expect pins(world).size == 8 and turns_until(edit world, 31) == []
}
