// The whole colony in its maze, and what a player can do to its doors and its sugar.
import random { Rng }
import ./ant { Ant, Place, passage_length }
import ./conduct { carries_properly, is_delivering }
import ./digging { dig_maze, door_count }
import ./hex { Branch, Room, Side, nest }
import ./maze { Door, Maze, WaysHome, passes }
import ./scent { Scents, ticks_per_second }
import ./sugar { HeapId, Sugar, full_heap, heap_count }
import ./tick

pub const ant_count = 120
pub const scout_count = 8
pub const ticks_between_turns = 15 * ticks_per_second

pub type DoorId = Int where 0 <= it < door_count

// The doors wait in `queue` for their turns, apart from those in `pinned`, which are in the order
// in which they were pinned. The claims in this file spell out README.md's numbers, so that a slip
// in a constant can't change the rule along with the code.
pub type Colony {
  pub readonly maze: Maze,
  pub readonly ways: WaysHome,
  pub readonly ants: List<Ant>,
  pub readonly scents: Scents = Scents(),
  pub readonly sugar: Sugar = Sugar(),
  pub readonly ticks: Size = 0,
  pub readonly pinned: List<DoorId> = [],
  queue: List<DoorId>,
  rng: Rng,
}
  claim @maze.doors.size == door_count
  // Each door is either pinned or waiting, and has just one place.
  claim every door: DoorId { @queue.count_of(door) + @pinned.count_of(door) == 1 }
  // Whatever the player does, some door is left to turn.
  claim not @queue.is_empty()
  // A door never turns while it's pinned.
  claim every method {
    every door in old @pinned { @maze.doors[door] == (old @maze).doors[door] }
  }
  // The nest's smell is never out of date.
  claim identical(@ways, @maze.ways_home()) and @ways.are_shortest(@maze, Scents())
  // No ant is ever lost, and each grain that's counted as carried is in some ant's jaws.
  claim @ants.size == 120
  claim @sugar.carried == @ants.count(one => one.has_grain)
  // The first eight ants are scouts, and all the rest are workers.
  claim every k, one in @ants {
    one.caste == (if k < 8 { :scout } else { :worker })
  }
  // No ant is ever inside a wall, and nor is any sugar.
  claim every one in @ants { is_in_maze(one.place, @maze.dug) }
  claim every heap in @sugar.heaps { heap.grains == 0 or is_dug(heap.room, @maze.dug) }
  claim every pub method except [step] { is_only_rearranged(old self, self) }

// All that can change between ticks is the doors' order and pins, and the rooms of the heaps.
pub spec fn is_only_rearranged(before: Colony, after: Colony) -> Bool {
  identical(after.maze, before.maze)
    and identical(after.ants, before.ants)
    and identical(after.scents, before.scents)
    and after.ticks == before.ticks
    and after.sugar.delivered == before.sugar.delivered
    and every k, heap in before.sugar.heaps { after.sugar.heaps[k].grains == heap.grains }
}

spec fn is_dug(room: Room, dug: Set<Branch>) -> Bool {
  any side: Side { dug.has(Branch { room, side }) }
}

spec fn is_in_maze(place: Place, dug: Set<Branch>) -> Bool {
  match place {
    :standing(room, _) => room == nest or is_dug(room, dug)
    :walking(branch, progress) => dug.has(branch) and progress <= passage_length
  }
}

pub fn Colony.new(seed: Int) -> Colony {
  // It begins with nothing tried, marked or fetched, so all of that has to come from ticks.
  claim result.ticks == 0 and result.sugar.carried == 0 and result.sugar.delivered == 0
  claim result.pinned.is_empty()
  claim every one in result.ants {
    one.place is :standing(room, _) and room == nest and one.tried.is_empty()
  }

  claim every branch: Branch {
    result.scents.warning(branch) == 0 and result.scents.invitation(branch) == 0
  }

  var rng = random.new(seed)
  dug = dig_maze(edit rng)
  var colony = Colony {
    maze: dug,
    ways: dug.ways_home(),
    ants: List.filled_by(ant_count, number => hatch(number)),
    queue: List.filled_by<DoorId>(door_count, door => door),
    rng,
  }

  colony.replace_empty_heaps()
  colony
}

// The ants wake one at a time, with the scouts first.
fn hatch(number: Size) -> Ant {
  Ant(
    if number < scout_count { :scout } else { :worker },
    ticks_asleep: number * 9,
    extra_pace: u8(number % 5),
  )
}

// ## Time

pub fn Colony.step(edit self) {
  spec is_on_beat = (old @ticks + 1) % (15 * ticks_per_second) == 0
  claim @ticks == old @ticks + 1
  claim identical(@maze.dug, old @maze.dug)

  // On every beat, the next door turns and goes to the back of the queue.
  claim @pinned == old @pinned
  claim @queue == (if is_on_beat { (old @queue)[1..] + [old @next_door()] } else { old @queue })
  claim every k, door in (old @maze).doors {
    is_due = is_on_beat and k == old @next_door()
    @maze.doors[k] == (if is_due { Door { shut: door.open, open: door.shut } } else { door })
  }

  // These are the brief's first two rules. `warnings_follow_ants` covers the first, but each rule
  // is claimed in its own words, so that a slip in an exact claim can't take one with it.
  claim tick.new_warnings_are_earned(old self, self)
  claim tick.workers_heed_warnings(old self, self, 1)

  claim tick.all_ants_move(old self, self)
  claim tick.warnings_follow_ants(old self, self, 1)
  claim tick.bursts_are_earned(old self, self)
  claim tick.gold_follows_grains(old self, self, 1)
  claim tick.deliveries_are_earned(old self, self)

  // A heap stays where it is, and only loses what's picked up, until it runs out.
  claim every k, heap in (old @sugar).heaps {
    (now, left) = (@sugar.heaps[k], tick.grains_left(heap, old @ants))
    if left > 0 { now.room == heap.room and now.grains == left } else { now.grains == full_heap }
  }

  @ticks += 1
  @scents.fade()
  @move_ants()
  @replace_empty_heaps()
  if @ticks % ticks_between_turns == 0 { @turn_door() }
}

// A claim can't call `step`, which edits, so it calls this.
pub spec fn Colony.after_tick(self) -> Colony {
  opaque

  var next = self
  next.step()
  next
}

fn Colony.move_ants(edit self) {
  claim identical(@maze, old @maze) and @ticks == old @ticks
  claim @queue == old @queue and @pinned == old @pinned
  claim tick.all_ants_move(old self, self)
  claim tick.warnings_follow_ants(old self, self, 0)
  claim if old @scents.bursts.is_empty() { tick.bursts_are_earned(old self, self) }
  claim tick.workers_heed_warnings(old self, self, 0)
  claim tick.gold_follows_grains(old self, self, 0)
  claim tick.deliveries_are_earned(old self, self)
  claim every k, heap in (old @sugar).heaps {
    @sugar.heaps[k].room == heap.room
      and @sugar.heaps[k].grains == tick.grains_left(heap, old @ants)
  }

  for k in 0..ant_count {
    spec moved = (old @ants)[..k]

    invariant every j in k..ant_count { identical(@ants[j], (old @ants)[j]) }
    invariant @sugar.delivered == old @sugar.delivered + moved.count(one => is_delivering(one))
    invariant every j, heap in (old @sugar).heaps {
      @sugar.heaps[j].room == heap.room and @sugar.heaps[j].grains == tick.grains_left(heap, moved)
    }

    invariant every j in 0..k {
      carries_properly((old @ants)[j], @ants[j], (old @sugar).heaps)
    }

    @ants[k].step(@maze, @ways, edit @scents, edit @sugar, edit @rng)
  }
}

// ## Doors

pub fn Colony.next_door(self) -> DoorId {
  claim not @pinned.has(result)

  prove @queue.count_of(@queue[0]) > 0
  @queue[0]
}

pub fn Colony.is_last_free(self, door: DoorId) -> Bool {
  claim result == (every other: DoorId { other == door or @pinned.has(other) })

  @queue.all(other => other == door)
}

pub fn Colony.ticks_to_turn(self) -> Int {
  claim 0 < result <= ticks_between_turns and (@ticks + result) % ticks_between_turns == 0

  ticks_between_turns - @ticks % ticks_between_turns
}

// The door jumps the queue, and is freed if it's pinned, but still waits for the next turn.
pub fn Colony.choose_door(edit self, door: DoorId) {
  claim @next_door() == door
  claim @queue.filter(other => other != door) == (old @queue).filter(other => other != door)
  claim @pinned == (old @pinned).filter(other => other != door)
  claim only_doors_are_reordered(old self, self)

  @pinned.retain(other => other != door)
  @queue.retain(other => other != door)
  @queue.insert(0, door)
}

// A pinned door has joined the back of the queue, or a waiting one has left it. The last free door
// can't be pinned, and trying changes nothing.
pub spec fn is_pin_toggled(before: Colony, after: Colony, door: DoorId) -> Bool {
  if before.pinned.has(door) {
    after.pinned == before.pinned.filter(other => other != door)
      and after.queue == before.queue + [door]
  } else if before.is_last_free(door) {
    identical(after, before)
  } else {
    after.queue == before.queue.filter(other => other != door)
      and after.pinned == before.pinned + [door]
  }
}

pub fn Colony.toggle_pin(edit self, door: DoorId) {
  claim is_pin_toggled(old self, self, door)
  claim only_doors_are_reordered(old self, self)

  if @pinned.has(door) {
    @pinned.retain(other => other != door)
    @queue.push(door)
  } else if not @is_last_free(door) {
    @queue.retain(other => other != door)
    @pinned.push(door)
  }
}

// Where a door stands: how many were pinned before it, or which of the colony's turns it's due to
// take.
pub type Standing = pinned(after: Size) | due(turn: Int)

pub fn Colony.standing_of(self, door: DoorId) -> Standing {
  claim (result is :pinned(_)) == @pinned.has(door)

  if @pinned.find(door) is some(after) { return :pinned(after) }
  ahead = @queue.find(door) else panic("a door that isn't pinned is waiting")
  :due(@ticks / ticks_between_turns + ahead)
}

// Takes back a `toggle_pin`. If the door has missed its turn meanwhile, it takes the next.
pub fn Colony.put_back(edit self, door: DoorId, standing: Standing) {
  claim old @is_last_free(door) or @pinned.has(door) == (standing is :pinned(_))
  claim @pinned.filter(other => other != door) == (old @pinned).filter(other => other != door)
  claim @queue.filter(other => other != door) == (old @queue).filter(other => other != door)
  claim only_doors_are_reordered(old self, self)

  if @is_last_free(door) { return }
  @pinned.retain(other => other != door)
  @queue.retain(other => other != door)
  match standing {
    :pinned(after) => @pinned.insert(after, door)
    :due(turn) => @queue.insert(max(turn - @ticks / ticks_between_turns, 0), door)
  }
}

pub fn Colony.free_doors(edit self) {
  claim @pinned.is_empty() and @queue == old @queue + old @pinned
  claim only_doors_are_reordered(old self, self)

  @queue.extend(@pinned)
  @pinned.clear()
}

// No door has turned, and every ant, sign and heap is just as it was.
pub spec fn only_doors_are_reordered(before: Colony, after: Colony) -> Bool {
  identical(after, Colony { ..before, queue: after.queue, pinned: after.pinned })
}

fn Colony.turn_door(edit self) {
  // "Turning a door never destroys an ant or a grain of sugar" is the brief's third rule.
  claim identical(@ants, old @ants) and identical(@sugar, old @sugar)

  door = @queue.remove(0)
  @queue.push(door)
  @maze.turn(door)
  @ways = @maze.ways_home()
}

// ## Sugar

// A heap needs a room to itself, and can't be on the nest's doorstep.
pub fn Colony.has_space_for(self, heap: HeapId, room: Room) -> Bool {
  claim result == (is_dug(room, @maze.dug) and @sugar.can_put(heap, room))

  @maze.has_room(room) and room.distance_to(nest) >= 2 and (@sugar.heap_in(room) else heap) == heap
}

pub fn Colony.move_heap(edit self, heap: HeapId, room: Room) {
  spec before = old @sugar.heaps[heap]
  claim @sugar.heaps[heap].room == (if old @has_space_for(heap, room) { room } else { before.room })
  claim every k in 0..heap_count { @sugar.heaps[k].grains == (old @sugar).heaps[k].grains }
  claim every k in 0..heap_count { k == heap or @sugar.heaps[k] == (old @sugar).heaps[k] }
  claim identical(self, Colony { ..old self, sugar: @sugar })

  if @has_space_for(heap, room) { @sugar.move(heap, room) }
}

fn Colony.replace_empty_heaps(edit self) {
  claim identical(self, Colony { ..old self, sugar: @sugar, rng: @rng })
  claim @sugar.delivered == old @sugar.delivered
  claim every k, one in (old @sugar).heaps {
    if one.grains == 0 { @sugar.heaps[k].grains == full_heap } else { @sugar.heaps[k] == one }
  }

  for heap in 0..heap_count {
    if @sugar.heaps[heap].grains > 0 { continue }
    rooms = @remote_rooms(heap)
    room = @rng.choice(rooms) else panic("the heaps and the nest rule out at most 118 of 127 rooms")
    @sugar.spill(heap, room)
  }
}

// Fresh sugar falls away from the other heaps. It favors the rooms that lie beyond the most doors,
// and then the farthest ones. Rooms that are shut off come last, for when there's little else.
fn Colony.remote_rooms(self, heap: HeapId) -> List<Room> {
  claim every room in result { is_dug(room, @maze.dug) and @sugar.can_put(heap, room) }

  shut_off = @maze.rooms().filter(room => @ways.first_step(room) is none)
  rooms = (shut_off + @ways.rooms())
    .filter(room => @has_space_for(heap, room))
    .filter(room => @sugar.heaps.all(other => other.room.distance_to(room) >= 4))
    .sorted_by(room => @doors_on_way_to(room))
  rooms[rooms.size * 2 / 3..]
}

fn Colony.doors_on_way_to(self, room: Room) -> Int {
  route = @ways.route(room) else return 0
  @maze.doors.count(door => passes(route, door.open))
}
