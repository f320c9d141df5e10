// The rules of a night, played in a world with no page.
import shading { vec2 }
import ../player { Player }
import ../rules/hex { Room }
import ../rules/night { quota }
import ../rules/results { Results }
import ../scene/layout { center }
import ../test_helpers/maze_one { first_room, first_runs_out, fresh_room, second_room, west_of }
import ../test_helpers/playing {
  Spot, act, down_at, hold, pick, pointer_up, press, rooms_of, run_to, sparks_of,
}
import ../test_helpers/strategy { take_turn }
import ../world { World }

test "left alone, night 1 has 15 sparks after one minute and two, and 20 after 12 bursts" {
  var world = World.for_night(1), sparks = List<Int>(), bursts = 0
  for tick in 0..180 * 60 {
    if tick % 3600 == 0 { sparks.push(sparks_of(world)) }
    expect not world.is_dawn() and (world.daybreak() > 0) == (tick > 160 * 60)
    world.step()
    bursts += world.marks.count((_, mark) => mark.burst == 0)
  }

  expect world.is_dawn() and sparks == [10, 15, 15] and (sparks_of(world), bursts) == (20, 12)
}

test "each spark that's won shows at its sign, but none shows at the limit or in free play" {
  var world = World.for_night(1), free = World(1), shown = 0
  while not world.is_dawn() {
    world.step()
    for prize in world.prizes.filter(one => one.age < 0.01) {
      expect world.marks.any((_, mark) => mark.burst == 0 and mark.sign_at == prize.at)
      shown += 1
    }
  }

  run_to(edit free, 1520)
  expect shown == 10 and world.prizes.is_empty() and free.prizes.is_empty()
}

test "left alone, a night delivers just what its maze does in 180 seconds of free play, and stops" {
  set_time_limit(120s)
  number = each(1..=7)
  var world = World.for_night(number), free = World(number)
  world.run(190)
  free.run(180)
  expect world.colony.sugar.delivered == [576, 547, 719, 737, 983, 1165, 770][number - 1]
  expect (world.colony.ants, world.colony.sugar) == (free.colony.ants, free.colony.sugar)
  expect not free.is_dawn() and (free.daybreak(), world.daybreak()) == (0, 1)
}

test "each night can be won" {
  set_time_limit(120s)
  number = each(1..=7)
  var world = World.for_night(number)
  while not world.is_dawn() {
    take_turn(edit world)
    world.run(3)
  }

  expect world.colony.sugar.delivered >= quota(number)
}

test "a heap that's dragged all round the maze stays put and feeds the ants, until it's released" {
  var world = World.for_night(1), free = World(1)
  (grains, target) = (world.colony.sugar.heaps[2].grains, Room { column: -5, row: 3 })
  (before, ways) = (rooms_of(world), world.colony.ways)
  expect ways.route(target)?.has(target.branches()[3]) == false
  _ = press(edit world, center(before[2]))
  _ = press(edit free, center(before[2]))
  for room in world.colony.maze.rooms().filter(one => free.colony.has_space_for(2, one)) {
    world.drag(center(room))
    free.drag(center(room))
    for _ in 0..12 { world.step() }
    expect rooms_of(world) == before and world.hand?.room == room and rooms_of(free)[2] == room
  }

  expect world.colony.sugar.heaps[2].grains < grains and sparks_of(world) == 10
  world.drag(center(target))
  expect world.finish_move() is none
  expect (rooms_of(world)[2], sparks_of(world)) == (target, 4)
}

test "with 4 sparks a move of 3 rooms is refused, one of 2 is made, and a door is still free" {
  var world = World.for_night(1)
  hold(edit world, 0, west_of(first_room, 3))
  expect world.finish_move() is none
  hold(edit world, 1, west_of(second_room, 3))
  expect world.finish_move() == :too_dear(6, 4)
  expect (rooms_of(world)[1], sparks_of(world)) == (second_room, 4) and world.hand is none
  hold(edit world, 1, west_of(second_room, 2))
  expect world.finish_move() is none
  pick(edit world, 6)
  expect (rooms_of(world)[1], sparks_of(world)) == (west_of(second_room, 2), 0)
  expect world.colony.next_door() == 5
}

test "a heap's own room is free, and a press on a lane only moves a heap when it's released" {
  var world = World.for_night(1)
  hold(edit world, 1, Room { column: -3, row: -3 })
  world.drag(center(second_room))
  expect world.finish_move() is none and sparks_of(world) == 10
  _ = press(edit world, center(west_of(second_room, 2)))
  expect rooms_of(world)[1] == second_room
  expect world.finish_move() is none
  expect (rooms_of(world)[1], sparks_of(world)) == (west_of(second_room, 2), 6)
}

test "the keys carry a marker, which costs nothing if it's let go or another heap is lifted" {
  var world = World.for_night(1)
  before = rooms_of(world)
  ending = each("let go", "lift another", "release")
  world.lift_another_heap()
  for _ in 0..2 { world.nudge(vec2(-1, 0)) }
  expect world.hand?.room == west_of(first_room, 2) and rooms_of(world) == before
  if ending == "let go" { world.call_off_move() }
  if ending == "lift another" { world.lift_another_heap() }
  expect world.finish_move() is none
  if ending == "release" {
    expect (rooms_of(world)[0], sparks_of(world)) == (west_of(first_room, 2), 6)
  } else {
    expect (rooms_of(world), sparks_of(world)) == (before, 10)
  }
}

test "a heap that runs out while it's held is replaced as usual, and the release does nothing" {
  var world = World.for_night(1)
  hold(edit world, 0, west_of(first_room, 2))
  run_to(edit world, first_runs_out - 1)
  expect world.hand is not none
  world.step()
  world.drag(center(west_of(fresh_room, 1)))
  expect world.finish_move() is none
  expect (rooms_of(world)[0], sparks_of(world)) == (fresh_room, 16)
}

test "a move is refused if fresh sugar has fallen in the marker's room" {
  var world = World.for_night(1)
  hold(edit world, 1, fresh_room)
  run_to(edit world, first_runs_out)
  expect world.finish_move() == :taken
  expect (rooms_of(world)[1], sparks_of(world)) == (second_room, 16)
}

test "dawn calls a move off, and then nothing that the player does changes the colony" {
  var world = World.for_night(1)
  hold(edit world, 1, west_of(second_room, 1))
  world.run(180)
  (before, door) = (rooms_of(world), world.colony.next_door())
  expect world.hand is none and world.finish_move() is none
  hold(edit world, 1, west_of(second_room, 1))
  world.lift_another_heap()
  expect world.hand is none and world.finish_move() is none
  world.choose_another_door()
  pick(edit world, (door + 2) % 8 + 1)
  expect (rooms_of(world), world.colony.next_door(), sparks_of(world)) == (before, door, 20)
}

// These openings end on each side of the quota, both with over 30 more grains on their way.
test "night 1 is lost with 699 delivered, however many are being carried, and won with 700" {
  (room, door, delivered) =
    each((Room { column: 2, row: 3 }, 1, 699), (Room { column: 3, row: 4 }, 5, 700))
  var world = World.for_night(1), results = Results()
  hold(edit world, 0, room)
  expect world.finish_move() is none
  pick(edit world, door)
  world.run(180)
  expect world.colony.sugar.carried >= 30
  expect world.record_in(edit results)?.is_won == (delivered == 700)
  expect results.best(1) == delivered and results.is_open(2) == (delivered == 700)
}

test "a night that has passed its quota goes on, and records nothing before dawn, nor does free play" {
  var world = World.for_night(2), free = World(2), results = Results()
  while world.colony.ticks < 170 * 60 {
    take_turn(edit world)
    world.run(5)
  }

  free.run(180)
  expect world.colony.sugar.delivered >= 900 and not world.is_dawn()
  expect world.record_in(edit results) is none and free.record_in(edit results) is none
  expect results == Results()
}

type Gesture =
  | press(Spot)
  | drag(Spot)
  | nudge(Spot)
  | release
  | call_off
  | lift
  | choose
  | wait(u8)

test "whatever the player does, a heap only moves to its marker, on a release that's paid for" (
  gestures: [Gesture; 40],
) {
  set_time_limit(120s)
  var world = World.for_night(1), player = Player(), rooms = rooms_of(world), sparks = 10
  for gesture in gestures {
    match gesture {
      :press(spot) => act(edit player, edit world, down_at(spot.point()))
      :drag(spot) => act(edit player, edit world, :drag(spot.point()))
      :nudge(spot) => act(edit player, edit world, :nudge_heap(spot.point()))
      :call_off => act(edit player, edit world, :call_off)
      :lift => act(edit player, edit world, :lift_another_heap)
      :choose => act(edit player, edit world, :choose_another_door)
      :wait(ticks) => for _ in 0..ticks {
        world.step()
        sparks = min(sparks + world.marks.count((_, mark) => mark.burst == 0), 20)
      }
      :release => {
        if world.hand is some(held) and 2 * rooms[held.heap].distance_to(held.room) <= sparks {
          sparks -= 2 * rooms[held.heap].distance_to(held.room)
          rooms[held.heap] = held.room
        }

        // A heap that the keys have lifted waits for Enter.
        for deed in [pointer_up, :finish_move] { act(edit player, edit world, deed) }
      }
    }

    expect (rooms_of(world), sparks_of(world)) == (rooms, sparks)
  }
}
