// In maze 1, the first heap is put here, with free rooms along its row to the east.
const start = Room { column: -6, row: -1 }

fn east_by(rooms: Int) -> Room { Room { column: start.column + rooms, row: start.row } }

fn colony_with_heap_at_start() -> Colony {
  var colony = Colony(1)
  colony.move_heap(0, start)
  colony
}

test "with 4 sparks, a move of 3 rooms is refused, and a move of 2 leaves none" {
  var colony = colony_with_heap_at_start(), night = Night { number: 1, sparks: 4 }
  expect night.move_heap(edit colony, 0, east_by(3)) == :too_dear(6, 4)
  expect (colony.sugar.heaps[0].room, night.sparks) == (start, 4)
  expect night.move_heap(edit colony, 0, east_by(2)) is none
  expect (colony.sugar.heaps[0].room, night.sparks) == (east_by(2), 0)
  expect night.move_heap(edit colony, 0, east_by(2)) is none
}

test "a move to a room that's taken costs nothing" {
  var colony = colony_with_heap_at_start(), night = Night(1)
  colony.move_heap(1, east_by(1))
  expect night.move_heap(edit colony, 0, east_by(1)) == :taken
  expect (colony.sugar.heaps[0].room, night.sparks) == (start, 10)
}

// In maze 28, two signs burst in the same tick after 139 seconds.
test "two bursts give two sparks, but with 19 they leave 20" {
  (before, after) = each((0, 2), (18, 20), (19, 20), (20, 20))
  var colony = Colony(28), night = Night { number: 1, sparks: before }
  while colony.scents.bursts.size < 2 { colony.step() }
  night.collect_sparks(colony)
  expect night.sparks == after
}

test "the price is 2 sparks for each hop between the maze's rooms, as if it had no walls" {
  var colony = Colony(each(1..=7))
  rooms = Set.of(colony.maze.rooms())
  for from in rooms.keys().filter(room => colony.has_space_for(0, room)) {
    colony.move_heap(0, from)
    var reached = Set.of([from]), ring: List<Room> = [from], hops = 0
    while not ring.is_empty() {
      var next = List<Room>()
      for room in ring {
        expect price(colony, 0, room) == 2 * hops
        for branch in room.branches() {
          if rooms.has(branch.end()) and not reached.has(branch.end()) {
            reached.add(branch.end())
            next.push(branch.end())
          }
        }
      }

      (ring, hops) = (next, hops + 1)
    }
  }
}
