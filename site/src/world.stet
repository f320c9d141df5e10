// A colony and the night that it's playing, if any, together with the things that are only there to
// be seen.
import shading { Vec2 }
import ./hand { Hand }
import ./rules/colony {
  Colony, DoorId, Standing, ant_count, is_only_rearranged, is_pin_toggled, only_doors_are_reordered,
  ticks_between_turns,
}
import ./rules/digging { door_count }
import ./rules/flow { Flow }
import ./rules/hex { Branch }
import ./rules/night { Night, NightNumber, Refusal, night_ticks, price_of_moves, quota }
import ./rules/results { Outcome, Results }
import ./rules/scent { ticks_per_second }
import ./rules/sugar { HeapId, heap_count }
import ./scene/barriers { Barrier }
import ./scene/bodies { Body, jostle }
import ./scene/garden { Garden }
import ./scene/layout
import ./scene/marker { Marker }
import ./scene/marks { Mark }
import ./scene/piles { Pile }

// A spark that has just been won at a sign. Its `age` runs from 0 to 1, and then it's gone.
pub data Prize { at: Vec2, age: F32 = 0 }

const prize_ticks = 150

pub type World {
  pub readonly maze_number: Int,
  pub readonly colony: Colony,
  pub readonly night: Night? = none,
  pub readonly flow: Flow = Flow(),
  pub readonly bodies: List<Body>,
  pub readonly marks: Map<Branch, Mark>,
  pub readonly barriers: List<Barrier>,
  pub readonly piles: List<Pile>,
  pub readonly garden: Garden,
  pub readonly prizes: List<Prize> = [],
  pub readonly hand: Hand? = none,
}
  // Nothing that the player does, and nothing that's only for show, can get around a tick's rules.
  claim every method except [step_colony, step, run] { is_only_rearranged(old @colony, @colony) }
  // In a night, the sparks go down by the whole price of each move, and only a tick can raise them.
  claim every method except [step_colony, step, run] {
    if old @night is some(before) {
      @night?.sparks == before.sparks - price_of_moves(old @colony, @colony)
    }
  }
  // A night stays the same night, lasts no more than 180 seconds, and then nothing changes it.
  claim every method { @night?.number == old @night?.number }
  claim @night is none or @colony.ticks <= 180 * 60
  claim every method {
    if old @is_dawn() { identical(@colony, old @colony) and @night == old @night }
  }

// A maze's number is its seed, so it's the same for everyone.
pub fn World.new(maze_number: Int) -> World {
  colony = Colony(maze_number)
  bodies = List.filled_by(ant_count, k => Body(colony.ants[k], k))
  var marks = Map<Branch, Mark>()
  for branch in colony.maze.dug { marks[branch] = Mark(branch) }
  barriers = colony.maze.doors.map(door => Barrier(door))
  piles = colony.sugar.heaps.map(heap => Pile(heap))
  World { maze_number, garden: Garden(colony.maze), colony, bodies, marks, barriers, piles }
}

pub fn World.for_night(number: NightNumber) -> World {
  claim identical(result.colony, Colony(number)) and result.night == Night(number)

  World { ..World(number), night: Night(number) }
}

// The page opens on a colony that's already at work. What's seen needs only the last few seconds to
// fall into step with it.
pub fn World.opening() -> World {
  var world = World(1)
  for _ in 0..59 * ticks_per_second { world.step_colony() }
  world.run(3)
  world
}

// ## Time

pub fn World.is_dawn(self) -> Bool {
  claim result == (@night is not none and @colony.ticks == 180 * 60)

  @night is not none and @colony.ticks >= night_ticks
}

// The colony has had just one tick, and a night has had a spark for each sign that burst in it.
spec fn has_ticked(before: World, after: World) -> Bool {
  identical(after.colony, before.colony.after_tick())
    and if before.night is some(was) {
      after.night?.sparks == min(was.sparks + after.colony.scents.bursts.size, 20)
    }
}

fn World.step_colony(edit self) {
  claim old @is_dawn() or has_ticked(old self, self)

  if @is_dawn() { return }
  @colony.step()
  if edit @night is some(playing) { playing.collect_sparks(@colony) }
  if @colony.ticks % ticks_per_second == 0 { @flow.record(@colony.sugar.delivered) }
}

pub fn World.step(edit self) {
  claim old @is_dawn() or has_ticked(old self, self)

  if @is_dawn() { return @animate() }
  sparks_before = @night?.sparks else 0
  @step_colony()
  for branch in @colony.scents.bursts[..(@night?.sparks else 0) - sparks_before] {
    @prizes.push(Prize { at: Mark(branch).sign_at })
  }

  if @is_dawn() { @call_off_move() }
  jostle(edit @bodies)
  for k, ant in @colony.ants { @bodies[k].follow(ant) }
  for branch, edit mark in @marks { mark.follow(branch, @colony.scents) }
  @garden.follow(@flow)
  @animate()
}

// Moves the things that answer to the player, which they do even while the colony is paused.
pub fn World.animate(edit self) {
  claim identical(@colony, old @colony) and @night == old @night

  for edit prize in @prizes { prize.age += 1 / F32(prize_ticks) }
  @prizes.retain(prize => prize.age < 1)
  waited = 1 - F32(@colony.ticks_to_turn()) / F32(ticks_between_turns)
  for k, door in @colony.maze.doors {
    @barriers[k].follow(door, if k == @colony.next_door() { waited } else { none })
  }

  for k, heap in @colony.sugar.heaps {
    is_fresh = heap.grains > @piles[k].grains
    if is_fresh and @hand?.heap == k { @hand = none }
    if is_fresh { @piles[k] = Pile(heap) }

    // In a night the pile is only lifted, and doesn't lean toward the hand.
    pull = if @night is none { @hand?.at } else { layout.center(heap.room) }
    @piles[k].follow(heap, if @hand?.heap == k { pull } else { none })
  }
}

pub fn World.run(edit self, seconds: Size) {
  for _ in 0..seconds * ticks_per_second { @step() }
}

// Only a night that has reached its dawn has a result, and grains that are being carried don't
// count.
pub fn World.record_in(self, edit results: Results) -> Outcome? {
  claim (result is not none) == @is_dawn()
  claim if result is some(outcome) {
    outcome.number == @night?.number
      and outcome.delivered == @colony.sugar.delivered
      and outcome.is_won == (outcome.delivered >= quota(outcome.number))
      and results.best(outcome.number)
        == max((old results).best(outcome.number) else 0, outcome.delivered)
  } else {
    results == old results
  }

  // No night opens unless the one before it has just been won.
  claim every number: NightNumber {
    is_earned = result is some(outcome) and outcome.is_won and number == outcome.number + 1
    results.is_open(number) == ((old results).is_open(number) or is_earned)
  }

  if not @is_dawn() { return none }
  results.record(try @night?.number, @colony.sugar.delivered)
}

// How far the light has warmed, from 0 to 1 over a night's last 20 seconds.
pub fn World.daybreak(self) -> F32 {
  if @night is none { return 0 }
  max(1 - F32(night_ticks - @colony.ticks) / F32(20 * ticks_per_second), 0)
}

// The time in seconds, for shaders. It starts again each hour, before an F32 gets too coarse.
pub fn World.time(self) -> F32 {
  F32(@colony.ticks % (3600 * ticks_per_second)) / F32(ticks_per_second)
}

// ## Heaps

pub fn World.lift_heap(edit self, heap: HeapId) {
  if @is_dawn() { return }
  room = @colony.sugar.heaps[heap].room
  @hand = Hand { heap, at: layout.center(room), room }
}

pub fn World.drag(edit self, point: Vec2) {
  if edit @hand is some(held) { held.move_to(point, @colony) }
  @carry()
}

// In free play the heap hops from room to room under the hand, so the ants always find it where
// it's seen. In a night it waits for `finish_move`.
fn World.carry(edit self) {
  if @night is none and @hand is some(held) { @colony.move_heap(held.heap, held.room) }
}

// In free play the heap has moved already, and stays where it is.
pub fn World.call_off_move(edit self) {
  claim @hand is none and identical(@colony, old @colony)

  @hand = none
}

// In a night, this pays for the move and makes it, or says why it can't.
pub fn World.finish_move(edit self) -> Refusal? {
  claim @hand is none
  claim if old @hand is some(held) and old @night is some(was) and not old @is_dawn() {
    result == was.refusal(old @colony, held.heap, held.room)
      and (result is not none or @colony.sugar.heaps[held.heap].room == held.room)
  }

  claim if result is not none or old @hand is none { identical(@colony, old @colony) }

  held = try @hand.take()
  if @is_dawn() { return none }
  if edit @night is some(playing) {
    playing.move_heap(edit @colony, held.heap, held.room)
  } else {
    none
  }
}

pub fn World.marker(self) -> Marker? {
  (playing, held) = (try @night, try @hand)
  Marker {
    from: layout.center(@colony.sugar.heaps[held.heap].room),
    at: layout.center(held.room),
    is_refused: playing.refusal(@colony, held.heap, held.room) is not none,
  }
}

pub fn World.lift_another_heap(edit self) {
  @lift_heap(if @hand is some(held) { (held.heap + 1) % heap_count } else { 0 })
}

pub fn World.nudge(edit self, direction: Vec2) {
  if edit @hand is some(held) { held.nudge(direction, @colony) }
  @carry()
}

// ## Doors

// Nothing has been spent, and no ant, sign or heap has changed.
pub spec fn costs_nothing(before: World, after: World) -> Bool {
  only_doors_are_reordered(before.colony, after.colony) and after.night == before.night
}

pub fn World.choose_door(edit self, door: DoorId) {
  if not @is_dawn() { @colony.choose_door(door) }
}

pub fn World.toggle_pin(edit self, door: DoorId) {
  if not @is_dawn() { @colony.toggle_pin(door) }
}

// Takes back a `toggle_pin`.
pub fn World.put_door_back(edit self, door: DoorId, standing: Standing) {
  if not @is_dawn() { @colony.put_back(door, standing) }
}

// Picks the first door after the lit one, by number, that isn't pinned.
pub fn World.choose_another_door(edit self) {
  claim @colony.pinned == old @colony.pinned and costs_nothing(old self, self)

  lit = @colony.next_door()
  for ahead in 1..door_count {
    door = (lit + ahead) % door_count
    if not @colony.pinned.has(door) { return @choose_door(door) }
  }
}

pub fn World.pin_lit_door(edit self) {
  claim costs_nothing(old self, self)
  spec lit = old @colony.next_door()
  claim if not old @is_dawn() and not old @colony.is_last_free(lit) {
    @colony.pinned.has(lit) and is_pin_toggled(old @colony, @colony, lit)
  } else {
    identical(@colony, old @colony)
  }

  @toggle_pin(@colony.next_door())
}

pub fn World.free_doors(edit self) {
  claim costs_nothing(old self, self)
  claim old @is_dawn() or @colony.pinned.is_empty()

  if not @is_dawn() { @colony.free_doors() }
}
