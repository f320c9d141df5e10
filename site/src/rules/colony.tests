import ./choice { Caste }
import ./outlook { access_to }

fn run(edit colony: Colony, seconds: Int) {
  for _ in 0..seconds * ticks_per_second { colony.step() }
}

fn turned_doors(colony: Colony, original: Maze) -> List<Int> {
  List.filled_by(door_count, k => k).filter(k => colony.maze.doors[k] != original.doors[k])
}

test "a door turns every 15 seconds, and a chosen one jumps the queue" {
  var colony = Colony(1)
  original = copy colony.maze
  colony.choose_door(5)
  run(edit colony, 14)
  expect turned_doors(colony, original) == []
  run(edit colony, 1)
  expect turned_doors(colony, original) == [5]
  run(edit colony, 30)
  expect turned_doors(colony, original) == [0, 1, 5]
  expect colony.ways.first_steps == colony.maze.ways_home().first_steps
}

test "a pinned door misses its turns, and freed doors join the back in the order of their pins" {
  var colony = Colony(1)
  original = copy colony.maze
  for door in [DoorId(6), 0, 2, 4] { colony.toggle_pin(door) }
  run(edit colony, 45)
  expect turned_doors(colony, original) == [1, 3, 5] and colony.queue == [7, 1, 3, 5]
  colony.toggle_pin(2)
  colony.choose_door(4)
  expect colony.queue == [4, 7, 1, 3, 5, 2] and colony.pinned == [6, 0]
  colony.free_doors()
  expect colony.queue == [4, 7, 1, 3, 5, 2, 6, 0] and colony.pinned == []
}

test "the last free door can't be pinned, and takes every turn until another is freed" {
  var colony = Colony(1)
  original = copy colony.maze
  for door in 0..door_count { colony.toggle_pin(door) }
  expect colony.queue == [7] and colony.pinned == [0, 1, 2, 3, 4, 5, 6]
  run(edit colony, 15)
  expect turned_doors(colony, original) == [7]
  run(edit colony, 15)
  expect turned_doors(colony, original) == []
  colony.toggle_pin(3)
  run(edit colony, 30)
  expect turned_doors(colony, original) == [3, 7] and colony.next_door() == 7
}

test "a warning that no scout can reach lasts for 100 seconds, through six turns of the doors" {
  var colony = Colony(1)
  outside = Branch { room: Room { column: 0, row: 5 }, side: :east }
  colony.scents.warn(outside)
  for _ in 0..100 * 60 - 1 { colony.step() }
  expect colony.scents.is_warned(outside)
  colony.step()
  expect not colony.scents.is_warned(outside)
}

test "eight scouts and 112 workers set out in the first 20 seconds" {
  var colony = Colony(1), walkers = Map<Int, Caste>()
  for _ in 0..20 * ticks_per_second {
    colony.step()
    for k, one in colony.ants {
      if one.place is :walking(_, _) { walkers[k] = one.caste }
    }
  }

  expect Caste.all.map(wanted => walkers.count((_, caste) => caste == wanted)) == [112, 8]
}

test "sugar can't be put in the nest, beside it, on another heap or outside the maze" {
  var colony = Colony(1)
  before = copy colony.sugar
  for room in [nest, Room { column: 1, row: 0 }, before.heaps[1].room, Room { column: 0, row: 5 }] {
    colony.move_heap(0, room)
    expect colony.sugar == before
  }

  colony.move_heap(0, Room { column: 2, row: 0 })
  expect colony.sugar.heap_in(Room { column: 2, row: 0 }) == 0
}

test "a colony that's left alone goes on delivering, and its heaps are replaced" {
  var colony = Colony(each(1..=4))
  for _ in 0..5 {
    before = colony.sugar.delivered
    run(edit colony, 120)
    expect colony.sugar.delivered > before + 20
  }

  expect colony.sugar.spilled > heap_count * sugar.full_heap
}

test "in maze 2, the workers go round the sign that's on their way home after 83 seconds" {
  var colony = Colony(2)
  run(edit colony, 90)
  before = colony.sugar.delivered
  run(edit colony, 10)
  expect colony.sugar.delivered - before >= 30
}

test "in maze 13, only a scout lays gold while every worker is held up" {
  var colony = Colony(13)
  run(edit colony, 80)
  for _ in 0..4 * ticks_per_second {
    before = copy colony.scents
    colony.step()
    expect colony.sugar.carried >= 112
    for branch in colony.maze.dug {
      if colony.scents.invitation(branch) <= max(before.invitation(branch) - 1, 0) { continue }
      expect colony.ants[..scout_count].any(
        one => one.place is :standing(room, _) and room == branch.room
      )
    }
  }
}

test "in maze 19, the scout that's shut in with a grain leaves the signs around it standing" {
  var colony = Colony(19)
  run(edit colony, 46)
  pocket = colony.maze.dug.keys().filter(branch => colony.ways.route(branch.room) is none)
  expect pocket.any(branch => colony.scents.is_warned(branch))
  for _ in 0..60 * ticks_per_second {
    before = pocket.map(branch => colony.scents.warning(branch))
    colony.step()
    for k, branch in pocket { expect colony.scents.warning(branch) >= before[k] - 1 }
  }
}

test "fresh sugar has somewhere to fall, even if the nest is walled in" {
  var colony = Colony(1)
  colony.ways = Maze().ways_home()
  expect not colony.remote_rooms(0).is_empty()
}

test "heaps that run out are replaced in one tick, wherever they were and however the doors stand" (
  seed: u8,
  doors: [DoorId; 6],
  picks: [u8; 3],
) {
  var colony = Colony(seed)
  rooms = colony.maze.rooms()
  expect colony.sugar.heaps.map(heap => heap.grains) == [240, 240, 240]
  for door in doors {
    colony.choose_door(door)
    colony.turn_door()
  }

  for heap, pick in picks {
    colony.move_heap(heap, rooms[pick % rooms.size])
    room = colony.sugar.heaps[heap].room
    while colony.sugar.pick_up(room) { colony.sugar.deliver() }
  }

  colony.step()
  expect colony.sugar.delivered == 720
  expect colony.sugar.heaps.map(heap => heap.grains) == [240, 240, 240]
}

// The branches that lead from the nest to each heap.
fn roads_to_sugar(colony: Colony) -> List<Branch> {
  colony.sugar.heaps
    .flat_map(heap => colony.ways.route(heap.room) else panic("a heap is shut off"))
    .map(step => step.reversed())
}

test "while the doors and the heaps stay put, no sign goes up on a road to sugar or on the way home" (
  seed: u8,
) {
  set_time_limit(120s)
  var colony = Colony(seed)
  ways_home = colony.ways.rooms().filter_map(room => colony.ways.first_step(room))
  good_roads = roads_to_sugar(colony) + ways_home
  for _ in 0..45 {
    for _ in 0..ticks_per_second { colony.move_ants() }
    if colony.sugar.heaps.any(heap => heap.grains == 0) { break }
    expect good_roads.filter(branch => colony.scents.is_warned(branch)) == []
  }

  expect colony.maze.dug.keys().any(branch => colony.scents.is_warned(branch))
}

// How long the ants take to find a heap that's put in the farthest room behind a warning.
fn seconds_to_rediscover(seed: Int) -> Int {
  var colony = Colony(seed)
  run(edit colony, 60)
  hidden =
    colony.ways.rooms().filter(room => access_to(room, colony.ways, colony.scents) == :warned)
  colony.move_heap(
    0,
    hidden.last_where(room => colony.has_space_for(0, room)) else panic("nothing is warned"),
  )
  grains = colony.sugar.heaps[0].grains
  for seconds in 0..300 {
    if colony.sugar.heaps[0].grains != grains { return seconds }
    run(edit colony, 1)
  }

  panic("it was never found")
}

test "in about two mazes of three, sugar behind a warning is found within 40 seconds" {
  set_time_limit(120s)
  waits = List.filled_by(100, seed => seconds_to_rediscover(seed))
  expect waits.count(seconds => seconds <= 40) >= 65
  expect waits.count(seconds => seconds > 100) <= 10
}

type Move = choose(DoorId) | pin(DoorId) | free | carry(HeapId, room: u8) | wait_for_turn

test "whatever the player does, no ant gets into a wall or jumps" (seed: u8, moves: [Move; 10]) {
  set_time_limit(120s)
  var colony = Colony(seed)
  rooms = colony.ways.rooms()
  for move in moves {
    match move {
      :choose(door) => colony.choose_door(door)
      :pin(door) => colony.toggle_pin(door)
      :free => colony.free_doors()
      :carry(heap, room) => colony.move_heap(heap, rooms[room % rooms.size])
      :wait_for_turn => for _ in 0..ticks_between_turns + 30 { step_and_watch(edit colony) }
    }
  }
}

// To keep the test quick, this watches one scout and one worker.
fn step_and_watch(edit colony: Colony) {
  watched = [0, scout_count]
  before = watched.map(k => colony.ants[k].place)
  colony.step()
  for i, k in watched {
    match (before[i], colony.ants[k].place) {
      (:standing(from, _), :standing(to, _)) => expect from == to
      (:standing(from, _), :walking(to, _)) => expect to.room == from and colony.maze.dug.has(to)
      (:walking(from, _), :standing(to, _)) => expect from.end() == to
      (:walking(from, _), :walking(to, _)) => expect to == from or to == from.reversed()
    }
  }
}
