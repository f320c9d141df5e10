// One of the seven nights: its quota, its length, and the sparks that pay for moving sugar. The
// claims spell out README.md's numbers, so that a slip in a constant can't change the rule too.
import ./colony { Colony, is_only_rearranged }
import ./hex { Room }
import ./scent { ticks_per_second }
import ./sugar { HeapId, heap_count }

pub const night_count = 7
pub const night_ticks = 180 * ticks_per_second

pub const first_sparks = 10
pub const most_sparks = 20
pub const sparks_per_room = 2

pub type NightNumber = Int where 1 <= it <= night_count

pub fn quota(number: NightNumber) -> Int {
  claim result == [700, 850, 1000, 1150, 1300, 1450, 1600][number - 1]

  700 + 150 * (number - 1)
}

pub type Night { pub readonly number: NightNumber, pub readonly sparks: Int = first_sparks }
  claim 0 <= @sparks <= 20
  claim every method { @number == old @number }
  claim every method except [collect_sparks] { @sparks <= old @sparks }

pub fn Night.new(number: NightNumber) -> Night {
  claim result.number == number and result.sparks == 10

  Night { number }
}

// Call this once after each tick.
pub fn Night.collect_sparks(edit self, colony: Colony) {
  claim @sparks == min(old @sparks + colony.scents.bursts.size, 20)

  @sparks = min(@sparks + colony.scents.bursts.size, most_sparks)
}

// ## Moving sugar

pub fn price(colony: Colony, heap: HeapId, room: Room) -> Int {
  sparks_per_room * colony.sugar.heaps[heap].room.distance_to(room)
}

pub type Refusal = taken | too_dear(price: Int, sparks: Int)

// Why a move couldn't be made just now, or none if it could.
pub fn Night.refusal(self, colony: Colony, heap: HeapId, room: Room) -> Refusal? {
  if not colony.has_space_for(heap, room) { return :taken }
  cost = price(colony, heap, room)
  if cost > @sparks { :too_dear(cost, @sparks) } else { none }
}

// What it costs to get from one colony's heaps to another's, whichever of them have moved.
pub spec fn price_of_moves(before: Colony, after: Colony) -> Int {
  2 * before.sugar.heaps[0].room.distance_to(after.sugar.heaps[0].room)
    + 2 * before.sugar.heaps[1].room.distance_to(after.sugar.heaps[1].room)
    + 2 * before.sugar.heaps[2].room.distance_to(after.sugar.heaps[2].room)
}

claim heap_count == 3

pub fn Night.move_heap(edit self, edit colony: Colony, heap: HeapId, room: Room) -> Refusal? {
  spec cost = 2 * (old colony).sugar.heaps[heap].room.distance_to(room)
  claim result == (old self).refusal(old colony, heap, room)
  claim (result is none) == ((old colony).has_space_for(heap, room) and cost <= old @sparks)
  claim if result is none {
    colony.sugar.heaps[heap].room == room and @sparks == old @sparks - cost
  } else {
    identical(colony, old colony) and self == old self
  }

  // No heap goes anywhere for less than its price, and no spark is spent on anything else.
  claim old @sparks - @sparks == price_of_moves(old colony, colony)
  claim is_only_rearranged(old colony, colony)

  if @refusal(colony, heap, room) is some(why) { return why }
  @sparks -= price(colony, heap, room)
  colony.move_heap(heap, room)
  none
}
