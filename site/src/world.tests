import shading { vec2 }
import ./player { Player }
import ./rules/hex { Room, nest }
import ./scene/paint { to_segment }
import ./test_helpers/playing { Spot, act, down_at, press }

test "a heap follows the pointer until it's let go" {
  var world = World(1)
  _ = press(edit world, world.piles[2].at + vec2(0.2, 0.1))
  world.drag(vec2(-3.2, 0.1))
  world.call_off_move()
  world.drag(vec2(3, 0))
  expect world.colony.sugar.heaps[2].room == Room { column: -3, row: 0 }
}

test "a press on the nest brings a heap as near as it may come, and one outside the maze does nothing" {
  var world = World(1)
  before = copy world.colony.sugar
  _ = press(edit world, vec2(9, 0))
  expect world.colony.sugar == before and world.colony.next_door() == 0 and world.hand is none
  _ = press(edit world, vec2(0, 0))
  expect world.colony.sugar.heaps.count(heap => heap.room.distance_to(nest) == 2) == 1
}

test "a heap that runs out in the hand is let go, so that its replacement stays where it falls" {
  var world = World.opening()
  _ = press(edit world, vec2(-0.5, -0.5))
  heap = world.hand?.heap else panic("nothing was picked up")
  room = world.colony.sugar.heaps[heap].room
  while world.colony.sugar.heaps[heap].room == room { world.step() }
  expect world.hand is none
}

test "however crowded it gets, each body stays in a lane, and near where the rules have its ant" {
  var world = World(each(1..=3))
  lanes = world.colony.maze.dug.keys()
    .map(branch => (layout.center(branch.room), layout.center(branch.end())))
  for _ in 0..40 {
    world.run(1)
    for k, body in world.bodies {
      place = match world.colony.ants[k].place {
        :standing(room, _) => layout.center(room)
        :walking(branch, progress) => layout.along(branch, F32(progress) / 1000)
      }

      expect (body.at - place).length() < 0.65
      expect lanes.any(((from, to)) => to_segment(body.at, from, to) < 0.3)
    }
  }
}

test "the keys reach every door and every heap" {
  var world = World(1), doors = Set<Int?>(), heaps = Set<Int?>()
  for _ in 0..8 {
    world.choose_another_door()
    world.lift_another_heap()
    doors.add(world.colony.next_door())
    heaps.add(world.hand?.heap)
  }

  expect (doors.size, heaps.size) == (8, 3)
}

test "each press of the up arrow carries a heap up one row, even after it has hit the bottom" {
  var world = World(1), rows = List<Int>()
  world.lift_another_heap()
  for _ in 0..5 { world.nudge(vec2(0, 1)) }
  for _ in 0..8 {
    world.nudge(vec2(0, -1))
    rows.push(world.colony.sugar.heaps[0].room.row)
  }

  expect rows == [3, 2, 1, 0, -1, -2, -3, -4]
}

test "a heap that's carried up and down doesn't drift sideways" {
  var world = World(1)
  world.lift_another_heap()
  world.drag(vec2(-3, 0))
  for y in [F32(-1), -1, -1, 1, 1, 1, 1, 1, -1, -1] { world.nudge(vec2(0, y)) }
  expect world.colony.sugar.heaps[0].room == Room { column: -3, row: 0 }
}

table Arrow | x: Int | y: Int {
  left      | -1     | 0
  right     | 1      | 0
  up        | 0      | -1
  down      | 0      | 1
}

// How far one room is from another in an arrow's direction, or none if it isn't in line. Each row
// lies half a room to the side of the last, so for up and down that still counts as in line.
fn Arrow.steps_between(self, from: Room, to: Room) -> Int? {
  (columns, rows) = (to.column - from.column, to.row - from.row)
  is_in_line = if @y == 0 { rows == 0 } else { (2 * columns + rows).abs() <= 1 }
  steps = if @y == 0 { columns * @x } else { rows * @y }
  if is_in_line and steps > 0 { steps } else { none }
}

test "an arrow carries a heap to the first free room in line, and leaves it if there's none" (
  start: Spot,
  arrows: [Arrow; 30],
) {
  var world = World(1)
  world.lift_another_heap()
  world.drag(start.point())
  for arrow in arrows {
    from = world.colony.sugar.heaps[0].room
    nearest = world.colony.maze.rooms()
      .filter(room => world.colony.has_space_for(0, room))
      .filter_map(room => arrow.steps_between(from, room))
      .min()
    world.nudge(vec2(F32(arrow.x), F32(arrow.y)))
    to = world.colony.sugar.heaps[0].room
    expect if nearest is none { to == from } else { arrow.steps_between(from, to) == nearest }
  }
}

test "the score counts the grains that came in the last 15 seconds, and the seconds at the goal" {
  var world = World(1), arrivals = List<Int>(), streak = 0, best = 0
  for second in 1..=120 {
    before = world.colony.sugar.delivered
    for _ in 0..60 { world.step_colony() }
    for _ in before..world.colony.sugar.delivered { arrivals.push(second) }
    rate = 4 * arrivals.count(arrival => second - arrival < 15)
    streak = if rate >= 240 { streak + 1 } else { 0 }
    best = max(best, streak)
    expect (world.flow.rate(), world.flow.streak, world.flow.best_streak) == (rate, streak, best)
  }

  expect best > streak
}

test "eight bodies are drawn as scouts, and a grain is drawn just where an ant has one" {
  world = World.opening()
  expect world.bodies.count(body => body.is_scout) == 8 and world.colony.sugar.carried > 0
  expect world.bodies.map(body => (body.is_scout, body.has_grain))
    == world.colony.ants.map(ant => (ant.caste == :scout, ant.has_grain))
}

type Gesture = press(Spot) | drag(Spot) | nudge(Spot) | call_off | lift | choose | wait

test "whatever the player does, a held heap is in the nearest free room, and the others stay put" (
  gestures: [Gesture; 20],
) {
  var world = World(1), player = Player()
  for gesture in gestures {
    before = copy world.colony.sugar.heaps
    match gesture {
      :press(spot) => act(edit player, edit world, down_at(spot.point()))
      :drag(spot) => act(edit player, edit world, :drag(spot.point()))
      :nudge(spot) => act(edit player, edit world, :nudge_heap(spot.point()))
      :call_off => act(edit player, edit world, :call_off)
      :lift => act(edit player, edit world, :lift_another_heap)
      :choose => act(edit player, edit world, :choose_another_door)
      :wait => world.step()
    }

    for k, heap in world.colony.sugar.heaps {
      if world.hand is some(held) and held.heap == k {
        gap = (layout.center(heap.room) - held.at).length()
        nearer =
          world.colony.maze.rooms().filter(room => (layout.center(room) - held.at).length() < gap)
        expect nearer.all(
          room => room.distance_to(nest) < 2 or world.colony.sugar.heap_in(room) is not none
        )
      } else {
        expect heap == before[k]
      }
    }
  }
}
