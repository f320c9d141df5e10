// Every grain of sugar in the world. Other modules can only move grains through these methods.
import ./hex { Room, nest }

pub const heap_count = 3
pub const full_heap = 240

pub type HeapId = Int where 0 <= it < heap_count
pub data Heap { room: Room, grains: Size }

pub type Sugar {
  pub readonly heaps: List<Heap>,
  pub readonly carried: Size = 0,
  pub readonly delivered: Size = 0,
  pub readonly spilled: Size = 0,
} where heaps.size == heap_count
  // Each grain that was ever spilled is in a heap, in an ant's jaws or in the nest.
  claim @heaps.sum(heap => heap.grains) + @carried + @delivered == @spilled

// The heaps are empty until they're spilled.
pub fn Sugar.new() -> Sugar {
  Sugar { heaps: List.filled(heap_count, Heap { room: nest, grains: 0 }) }
}

pub fn Sugar.heap_in(self, room: Room) -> HeapId? {
  try @heaps.find_where(heap => heap.room == room and heap.grains > 0)
}

// Replaces a heap that has run out. This is the only way that sugar comes into the world.
pub fn Sugar.spill(edit self, heap: HeapId, room: Room) {
  require @heaps[heap].grains == 0

  @heaps[heap] = Heap { room, grains: full_heap }
  @spilled += full_heap
}

pub fn Sugar.move(edit self, heap: HeapId, room: Room) {
  claim @heaps[heap] == Heap { room, grains: old @heaps[heap].grains }

  @heaps[heap].room = room
}

// Returns false if the room has no sugar.
pub fn Sugar.pick_up(edit self, room: Room) -> Bool {
  claim @carried == old @carried + (if result { 1 } else { 0 })

  heap = @heap_in(room) else return false
  @heaps[heap].grains -= 1
  @carried += 1
  true
}

pub fn Sugar.deliver(edit self) {
  require @carried > 0

  @carried -= 1
  @delivered += 1
}
