// Every grain of sugar in the world. Other modules can only move grains through these methods.
import ./hex { Room, Side, nest }

pub const heap_count = 3
pub const full_heap = 240

pub type HeapId = Int where 0 <= it < heap_count
pub data Heap { room: Room, grains: Size }

pub type Sugar {
  pub readonly heaps: List<Heap>,
  pub readonly carried: Size = 0,
  pub readonly delivered: Size = 0,
  pub readonly spilled: Size = 0,
} where heaps.size == heap_count
  // Each grain that was ever spilled is in a heap, in an ant's jaws or in the nest.
  claim @heaps.sum(heap => heap.grains) + @carried + @delivered == @spilled
  // No sugar lies in the nest or next to it, and no room has two heaps.
  claim every heap in @heaps { heap.grains == 0 or is_clear_of_nest(heap.room) }
  claim every k, one in @heaps {
    every j, other in @heaps {
      if j != k and one.grains > 0 and other.grains > 0 { one.room != other.room }
    }
  }

// The nest is at (0, 0), so each side's step is also the place of one of its neighbors.
spec fn is_clear_of_nest(room: Room) -> Bool {
  room != nest and every side: Side { room != Room { column: side.columns, row: side.rows } }
}

pub spec fn Sugar.can_put(self, heap: HeapId, room: Room) -> Bool {
  is_clear_of_nest(room)
    and every k, other in @heaps { k == heap or other.grains == 0 or other.room != room }
}

// The heaps are empty until they're spilled.
pub fn Sugar.new() -> Sugar {
  Sugar { heaps: List.filled(heap_count, Heap { room: nest, grains: 0 }) }
}

pub fn Sugar.heap_in(self, room: Room) -> HeapId? {
  try @heaps.find_where(heap => heap.room == room and heap.grains > 0)
}

// Replaces a heap that has run out. This is the only way that sugar comes into the world.
pub fn Sugar.spill(edit self, heap: HeapId, room: Room) {
  require @heaps[heap].grains == 0
  proved require @can_put(heap, room)

  @heaps[heap] = Heap { room, grains: full_heap }
  @spilled += full_heap
}

pub fn Sugar.move(edit self, heap: HeapId, room: Room) {
  proved require @can_put(heap, room)
  claim @heaps[heap] == Heap { room, grains: old @heaps[heap].grains }

  @heaps[heap].room = room
}

// Returns false if the room has no sugar.
pub fn Sugar.pick_up(edit self, room: Room) -> Bool {
  claim result == any one in old @heaps { one.room == room and one.grains > 0 }
  claim every k, one in old @heaps {
    @heaps[k].room == one.room and @heaps[k].grains == max(one.grains - Int(one.room == room), 0)
  }

  claim @carried == old @carried + (if result { 1 } else { 0 })

  heap = @heap_in(room) else return false
  @heaps[heap].grains -= 1
  @carried += 1
  true
}

pub fn Sugar.deliver(edit self) {
  require @carried > 0

  @carried -= 1
  @delivered += 1
}
