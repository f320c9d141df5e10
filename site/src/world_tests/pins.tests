// Pins, in a world with no page. Doors are numbered from 1 here, as they are for the player.
import ../test_helpers/maze_one { post }
import ../test_helpers/playing { DoorNumber, act, long_press, pick, pointer_up, press, sparks_of }
import ../world { World }

// Plays until a second of the colony's time, and lists the doors that turned.
fn turns_until(edit world: World, second: Int) -> List<Int> {
  var turns = List<Int>()
  for _ in world.colony.ticks..second * 60 {
    before = copy world.colony.maze.doors
    world.step()
    for k, door in world.colony.maze.doors {
      if door != before[k] { turns.push(k + 1) }
    }
  }

  turns
}

fn pins(world: World) -> List<DoorNumber> { world.colony.pinned.map(door => DoorNumber(door + 1)) }

fn lit(world: World) -> Int { world.colony.next_door() + 1 }

test "with no pin, night 1's doors take turns, and it delivers 576" {
  var world = World.for_night(1)
  expect turns_until(edit world, 180) == [1, 2, 3, 4, 5, 6, 7, 8, 1, 2, 3, 4]
  expect world.colony.sugar.delivered == 576
}

test "with door 1 pinned from the start, for no sparks, night 1 delivers 799" {
  var world = World.for_night(1)
  world.pin_lit_door()
  expect pins(world) == [1] and lit(world) == 2 and sparks_of(world) == 10
  expect turns_until(edit world, 180) == [2, 3, 4, 5, 6, 7, 8, 2, 3, 4, 5, 6]
  expect world.colony.sugar.delivered == 799
}

test "with door 3 pinned at 39 seconds, door 4 takes its turn, and night 1 delivers 625" {
  var world = World.for_night(1)
  expect turns_until(edit world, 39) == [1, 2] and lit(world) == 3
  world.pin_lit_door()
  expect lit(world) == 4 and world.colony.ticks_to_turn() == 6 * 60
  expect turns_until(edit world, 180) == [4, 5, 6, 7, 8, 1, 2, 4, 5, 6]
  expect world.colony.sugar.delivered == 625
}

test "doors 3 and 1 are freed together in that order, and night 1 delivers 726" {
  var world = World.for_night(1)
  long_press(edit world, 3)
  expect pins(world) == [3] and lit(world) == 1
  world.pin_lit_door()
  expect turns_until(edit world, 50) == [2, 4, 5]
  world.free_doors()
  expect pins(world) == []
  expect turns_until(edit world, 180) == [6, 7, 8, 2, 4, 5, 3, 1, 6]
  expect world.colony.sugar.delivered == 726
}

test "a short press frees door 1 and lights it, and night 1 delivers 670" {
  var world = World.for_night(1)
  world.pin_lit_door()
  expect turns_until(edit world, 20) == [2]
  pick(edit world, 1)
  expect pins(world) == [] and lit(world) == 1
  expect turns_until(edit world, 180) == [1, 3, 4, 5, 6, 7, 8, 2, 1, 3, 4]
  expect world.colony.sugar.delivered == 670
}

test "a long press frees door 1 to the back of the queue, and night 1 delivers 772" {
  var world = World.for_night(1)
  world.pin_lit_door()
  expect turns_until(edit world, 20) == [2]
  long_press(edit world, 1)
  expect pins(world) == [] and lit(world) == 3
  expect turns_until(edit world, 180) == [3, 4, 5, 6, 7, 8, 2, 1, 3, 4, 5]
  expect world.colony.sugar.delivered == 772
}

test "after H eight times, door 8 is still lit and takes every turn, and the night is lost" {
  (night, delivered) = each((1, 530), (2, 723))
  var world = World.for_night(night)
  for _ in 0..8 { world.pin_lit_door() }
  expect pins(world) == [1, 2, 3, 4, 5, 6, 7] and lit(world) == 8
  long_press(edit world, 8)
  expect pins(world) == [1, 2, 3, 4, 5, 6, 7] and lit(world) == 8
  expect turns_until(edit world, 180) == List.filled(12, 8)
  expect world.colony.sugar.delivered == delivered
}

test "dawn calls off a press on a door, and then no pin can be set or freed" {
  var world = World.for_night(1)
  world.pin_lit_door()
  _ = turns_until(edit world, 179)
  var player = press(edit world, post(5))
  expect turns_until(edit world, 180) == [6]
  _ = player.show_long_press(edit world, 100ms)
  expect not player.is_pressing_door()
  match each(0..5) {
    0 => act(edit player, edit world, pointer_up, now: 1s)
    1 => world.pin_lit_door()
    2 => world.free_doors()
    3 => pick(edit world, 1)
    else => long_press(edit world, 5)
  }

  expect pins(world) == [1] and lit(world) == 7
}

test "the key for another door passes over pins, even when that leaves one door" {
  var world = World(1), lights = List<Int>()
  for _ in 0..2 {
    world.choose_another_door()
    world.pin_lit_door()
  }

  expect pins(world) == [2, 3] and lit(world) == 1
  for _ in 0..6 {
    world.choose_another_door()
    lights.push(lit(world))
  }

  expect lights == [4, 5, 6, 7, 8, 1] and pins(world) == [2, 3]
  for _ in 0..5 { world.pin_lit_door() }
  last = lit(world)
  world.choose_another_door()
  expect lit(world) == last and pins(world).size == 7
  for _ in 0..2 { world.pin_lit_door() }
  world.choose_another_door()
  expect pins(world).size == 7 and turns_until(edit world, 31) == [last, last]
}

type PinCount = Int where 0 <= it <= 7
type Deed = short(DoorNumber) | long(DoorNumber) | key_h | key_u | key_d | wait_for_turn

// A model from README.md's words. Each door has a time that says when it joined the queue or was
// pinned, and the lit door is the unpinned one with the earliest.
data ModelDoor { is_pinned: Bool, since: Int }

fn in_order(doors: Map<DoorNumber, ModelDoor>, is_pinned: Bool) -> List<DoorNumber> {
  doors.keys()
    .filter(door => doors[door].is_pinned == is_pinned)
    .sorted_by(door => doors[door].since)
}

test "whatever the player does, the doors are pinned, lit and turned as a plain model says" (
  first_pins: PinCount,
  deeds: [Deed; 24],
) {
  set_time_limit(5m)
  var world = World(1), doors = Map<DoorNumber, ModelDoor>()
  for door in 1..=8 { doors[door] = ModelDoor { is_pinned: false, since: door } }
  for k, deed in List.filled(first_pins, Deed.key_h) + deeds[..] {
    (now, free) = (10 * (k + 1), in_order(doors, false))
    next = free[0]
    match deed {
      :short(door) => {
        pick(edit world, door)
        doors[door] = ModelDoor { is_pinned: false, since: -now }
      }
      :long(door) => {
        long_press(edit world, door)
        if free != [door] {
          doors[door] = ModelDoor { is_pinned: not doors[door].is_pinned, since: now }
        }
      }
      :key_h => {
        world.pin_lit_door()
        if free.size > 1 { doors[next] = ModelDoor { is_pinned: true, since: now } }
      }
      :key_u => {
        world.free_doors()
        for place, door in in_order(doors, true) {
          doors[door] = ModelDoor { is_pinned: false, since: now + place }
        }
      }
      :key_d => {
        world.choose_another_door()
        by_number = free.sorted()
        doors[by_number.first_where(other => other > next) else by_number[0]].since = -now
      }
      :wait_for_turn => {
        expect turns_until(edit world, world.colony.ticks / 60 + 15) == [next]
        doors[next].since = now
      }
    }

    expect pins(world) == in_order(doors, true)
    expect lit(world) == in_order(doors, false)[0]
  }
}
