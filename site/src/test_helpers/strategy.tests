// A way to win a night. It moves heaps to unwarned rooms near the nest, and picks the doors that
// shorten the ways to them.
import ../rules/colony { Colony, DoorId }
import ../rules/hex { Room }
import ../rules/night { price }
import ../rules/outlook { access_to, forecast }
import ../rules/sugar { Heap, HeapId, heap_count }
import ../world { World }
import ./playing { hold, pick, rooms_of, sparks_of }

// The steps from the nest, with more for a room that the workers won't go to.
fn remoteness(room: Room, colony: Colony) -> Int {
  steps = colony.ways.route(room)?.size else return 40
  if access_to(room, colony.ways, colony.scents) == :warned { steps + 20 } else { steps }
}

// The move that saves the most steps for its price, if any is worth making.
pub fn best_move(world: World) -> (HeapId, Room)? {
  colony = world.colony
  var best: (HeapId, Room)? = none, best_worth = 0
  for heap in 0..heap_count {
    Heap { room: from, grains } = colony.sugar.heaps[heap]
    for room in colony.ways.rooms() {
      cost = price(colony, heap, room)
      if cost > sparks_of(world) or not colony.has_space_for(heap, room) { continue }
      (before, after) = (remoteness(from, colony), remoteness(room, colony))
      worth = grains * (before - after) / after - 10 * cost
      if worth > best_worth { (best, best_worth) = ((heap, room), worth) }
    }
  }

  best
}

pub fn best_door(world: World) -> DoorId {
  List.filled_by<DoorId>(8, door => door)
      .min_by(door => match forecast(world.colony.maze, door, rooms_of(world)) {
        :lets_in => -100
        :shortens(steps) => -steps
        :same => 0
        :lengthens(steps) => steps
        :shuts_off => 100
      })
    else panic("there are doors")
}

pub fn take_turn(edit world: World) {
  if best_move(world) is some((heap, room)) {
    hold(edit world, heap, room)
    expect world.finish_move() is none
  }

  pick(edit world, best_door(world) + 1)
}
