// A colony and the night that it's playing, if any, together with the things that are only there to
// be seen.
import shading { Vec2 }
import ./hand { DoorPress, Hand, target_at }
import ./rules/colony {
  Colony, DoorId, ant_count, is_only_rearranged, is_pin_toggled, only_doors_are_reordered,
  ticks_between_turns,
}
import ./rules/digging { door_count }
import ./rules/flow { Flow }
import ./rules/hex { Branch }
import ./rules/night { Night, NightNumber, Refusal, night_ticks, price_of_moves, quota }
import ./rules/results { Outcome, Results }
import ./rules/scent { ticks_per_second }
import ./rules/sugar { HeapId, heap_count }
import ./scene/barriers { Barrier }
import ./scene/bodies { Body, jostle }
import ./scene/garden { Garden }
import ./scene/layout
import ./scene/marker { Marker }
import ./scene/marks { Mark }
import ./scene/piles { Pile }

// A spark that has just been won at a sign. Its `age` runs from 0 to 1, and then it's gone.
pub data Prize { at: Vec2, age: F32 = 0 }

const prize_ticks = 150

pub type World {
  pub readonly maze_number: Int,
  pub readonly colony: Colony,
  pub readonly night: Night? = none,
  pub readonly flow: Flow = Flow(),
  pub readonly bodies: List<Body>,
  pub readonly marks: Map<Branch, Mark>,
  pub readonly barriers: List<Barrier>,
  pub readonly piles: List<Pile>,
  pub readonly garden: Garden,
  pub readonly prizes: List<Prize> = [],
  pub readonly hand: Hand? = none,
  pub readonly door_press: DoorPress? = none,
  // When the player last did something, in real time.
  acted_at: Duration = 0s,
  // How many times in a row the last free door has just been refused a pin.
  pub readonly refused_pins: Size = 0,
}
  // Nothing that the player does, and nothing that's only for show, can get around a tick's rules.
  claim every method except [step_colony, step, run] { is_only_rearranged(old @colony, @colony) }
  // In a night, the sparks go down by the whole price of each move, and only a tick can raise them.
  claim every method except [step_colony, step, run] {
    if old @night is some(before) {
      @night?.sparks == before.sparks - price_of_moves(old @colony, @colony)
    }
  }
  // A night stays the same night, lasts no more than 180 seconds, and then nothing changes it.
  claim every method { @night?.number == old @night?.number }
  claim @night is none or @colony.ticks <= 180 * 60
  claim every method {
    if old @is_dawn() { identical(@colony, old @colony) and @night == old @night }
  }

// A maze's number is its seed, so it's the same for everyone.
pub fn World.new(maze_number: Int) -> World {
  colony = Colony(maze_number)
  bodies = List.filled_by(ant_count, k => Body(colony.ants[k], k))
  var marks = Map<Branch, Mark>()
  for branch in colony.maze.dug { marks[branch] = Mark(branch) }
  barriers = colony.maze.doors.map(door => Barrier(door))
  piles = colony.sugar.heaps.map(heap => Pile(heap))
  World { maze_number, garden: Garden(colony.maze), colony, bodies, marks, barriers, piles }
}

pub fn World.for_night(number: NightNumber) -> World {
  claim identical(result.colony, Colony(number)) and result.night == Night(number)

  World { ..World(number), night: Night(number) }
}

// The page opens on a colony that's already at work. What's seen needs only the last few seconds to
// catch up with it.
pub fn World.opening() -> World {
  var world = World(1)
  for _ in 0..59 * ticks_per_second { world.step_colony() }
  world.run(3)
  world
}

// ## Time

pub fn World.is_dawn(self) -> Bool {
  claim result == (@night is not none and @colony.ticks == 180 * 60)

  @night is not none and @colony.ticks >= night_ticks
}

// The colony has had just one tick, and a night has had a spark for each sign that burst in it.
spec fn has_ticked(before: World, after: World) -> Bool {
  identical(after.colony, before.colony.after_tick())
    and if before.night is some(was) {
      after.night?.sparks == min(was.sparks + after.colony.scents.bursts.size, 20)
    }
}

fn World.step_colony(edit self) {
  claim old @is_dawn() or has_ticked(old self, self)

  if @is_dawn() { return }
  @colony.step()
  if edit @night is some(playing) { playing.collect_sparks(@colony) }
  if @colony.ticks % ticks_per_second == 0 { @flow.record(@colony.sugar.delivered) }
}

pub fn World.step(edit self) {
  claim old @is_dawn() or has_ticked(old self, self)

  if @is_dawn() { return @animate() }
  sparks_before = @night?.sparks else 0
  @step_colony()
  for branch in @colony.scents.bursts[..(@night?.sparks else 0) - sparks_before] {
    @prizes.push(Prize { at: Mark(branch).sign_at })
  }

  if @is_dawn() { @let_go() }
  jostle(edit @bodies)
  for k, ant in @colony.ants { @bodies[k].follow(ant) }
  for branch, edit mark in @marks { mark.follow(branch, @colony.scents) }
  @garden.follow(@flow)
  @animate()
}

// Moves the things that answer to the player, which they do even while the colony is paused.
pub fn World.animate(edit self) {
  claim identical(@colony, old @colony) and @night == old @night

  for edit prize in @prizes { prize.age += 1 / F32(prize_ticks) }
  @prizes.retain(prize => prize.age < 1)
  waited = 1 - F32(@colony.ticks_to_turn()) / F32(ticks_between_turns)
  for k, door in @colony.maze.doors {
    @barriers[k].follow(door, if k == @colony.next_door() { waited } else { none })
  }

  for k, heap in @colony.sugar.heaps {
    is_fresh = heap.grains > @piles[k].grains
    if is_fresh and @hand?.heap == k { @hand = none }
    if is_fresh { @piles[k] = Pile(heap) }

    // In a night the pile is only lifted, and doesn't lean toward the hand.
    pull = if @night is none { @hand?.at } else { layout.center(heap.room) }
    @piles[k].follow(heap, if @hand?.heap == k { pull } else { none })
  }
}

pub fn World.run(edit self, seconds: Size) {
  for _ in 0..seconds * ticks_per_second { @step() }
}

// Only a night that has reached its dawn has a result, and grains that are being carried don't
// count.
pub fn World.record_in(self, edit results: Results) -> Outcome? {
  claim (result is not none) == @is_dawn()
  claim if result is some(outcome) {
    outcome.number == @night?.number
      and outcome.delivered == @colony.sugar.delivered
      and outcome.is_won == (outcome.delivered >= quota(outcome.number))
      and results.best(outcome.number)
        == max((old results).best(outcome.number) else 0, outcome.delivered)
  } else {
    results == old results
  }

  // No night opens unless the one before it has just been won.
  claim every number: NightNumber {
    is_earned = result is some(outcome) and outcome.is_won and number == outcome.number + 1
    results.is_open(number) == ((old results).is_open(number) or is_earned)
  }

  if not @is_dawn() { return none }
  results.record(try @night?.number, @colony.sugar.delivered)
}

// How far the light has warmed, from 0 to 1 over a night's last 20 seconds.
pub fn World.daybreak(self) -> F32 {
  if @night is none { return 0 }
  max(1 - F32(night_ticks - @colony.ticks) / F32(20 * ticks_per_second), 0)
}

// The time in seconds, for shaders. It starts again each hour, before an F32 gets too coarse.
pub fn World.time(self) -> F32 {
  F32(@colony.ticks % (3600 * ticks_per_second)) / F32(ticks_per_second)
}

// ## The player

// A press on bare ground fetches the nearest heap, so that sugar can be moved with one tap. One
// on a door waits to be found long by `catch_up`, or short by `release_door`.
pub fn World.press(edit self, point: Vec2) {
  @let_go()
  target = target_at(point, @colony) else return
  match target {
    :door(door) => @door_press = DoorPress { door, landed_at: point, began: @acted_at }
    :heap(heap) | :ground(heap) => {
      @lift(heap)
      @drag(point)
    }
  }
}

fn World.lift(edit self, heap: HeapId) {
  if @is_dawn() { return }
  room = @colony.sugar.heaps[heap].room
  @hand = Hand { heap, at: layout.center(room), room }
  @door_press = none
}

pub fn World.drag(edit self, point: Vec2) {
  if @door_press is some(pressed) and pressed.has_slid_off(point, @colony) { @door_press = none }
  if edit @hand is some(held) { held.move_to(point, @colony) }
  @carry()
}

// In free play the heap hops from room to room under the hand, so the ants always find it where
// it's seen. In a night it waits for `release`.
fn World.carry(edit self) {
  if @night is none and @hand is some(held) { @colony.move_heap(held.heap, held.room) }
}

// This calls off a press on a door, and in a night the move of a heap.
pub fn World.let_go(edit self) {
  claim @hand is none and @door_press is none and identical(@colony, old @colony)

  @hand = none
  @door_press = none
}

// In a night, this pays for the move and makes it, or says why it can't.
pub fn World.release(edit self) -> Refusal? {
  claim @hand is none
  claim if old @hand is some(held) and old @night is some(was) and not old @is_dawn() {
    result == was.refusal(old @colony, held.heap, held.room)
      and (result is not none or @colony.sugar.heaps[held.heap].room == held.room)
  }

  claim if result is not none or old @hand is none { identical(@colony, old @colony) }

  held = try @hand.take()
  if @is_dawn() { return none }
  if edit @night is some(playing) {
    playing.move_heap(edit @colony, held.heap, held.room)
  } else {
    none
  }
}

pub fn World.marker(self) -> Marker? {
  (playing, held) = (try @night, try @hand)
  Marker {
    from: layout.center(@colony.sugar.heaps[held.heap].room),
    at: layout.center(held.room),
    is_refused: playing.refusal(@colony, held.heap, held.room) is not none,
  }
}

pub fn World.lift_another_heap(edit self) {
  @lift(if @hand is some(held) { (held.heap + 1) % heap_count } else { 0 })
}

pub fn World.nudge(edit self, direction: Vec2) {
  if edit @hand is some(held) { held.nudge(direction, @colony) }
  @carry()
}

// ## Doors

// Nothing has been spent, and no ant, sign or heap has changed.
spec fn costs_nothing(before: World, after: World) -> Bool {
  only_doors_are_reordered(before.colony, after.colony) and after.night == before.night
}

// A press pins or frees no door but its own.
spec fn keeps_other_pins(before: World, after: World) -> Bool {
  if before.door_press is some(pressed) {
    after.colony.pinned.filter(other => other != pressed.door)
      == before.colony.pinned.filter(other => other != pressed.door)
  }
}

fn World.choose_door(edit self, door: DoorId) {
  @forget_refused_pins()
  if not @is_dawn() { @colony.choose_door(door) }
}

fn World.toggle_pin(edit self, door: DoorId) {
  if @is_dawn() { return }
  @refused_pins = if @colony.is_last_free(door) { @refused_pins + 1 } else { 0 }
  @colony.toggle_pin(door)
}

pub fn World.forget_refused_pins(edit self) { @refused_pins = 0 }

// Ends a short press, which picks its door.
pub fn World.release_door(edit self) {
  claim @door_press is none and costs_nothing(old self, self)
  claim if not old @is_dawn() and old @door_press is some(pressed) {
    @colony.next_door() == pressed.door
      and @colony.pinned == (old @colony.pinned).filter(other => other != pressed.door)
  } else {
    identical(@colony, old @colony)
  }

  if @door_press.take() is some(pressed) { @choose_door(pressed.door) }
}

// Each frame calls this, so that a long press pins or frees its door before the finger lifts. The
// finger may have lifted already, unheard, so the press lasts until `catch_up` has judged it.
pub fn World.show_long_press(edit self, now: Duration) {
  claim costs_nothing(old self, self) and keeps_other_pins(old self, self)
  claim if not old @is_dawn()
      and old @door_press is some(pressed)
      and pressed.stood is none
      and pressed.is_long_at(now) {
    is_pin_toggled(old @colony, @colony, pressed.door)
  } else {
    identical(@colony, old @colony)
  }

  pressed = copy @door_press else return
  if pressed.stood is not none or not pressed.is_long_at(now) { return }
  @door_press = DoorPress { ..pressed, stood: @colony.standing_of(pressed.door) }
  @toggle_pin(pressed.door)
}

// This comes before each thing that the player does, with the time at which they really did it. A
// press on a door that's long by then has had its effect and is over, and one that isn't has had
// none.
pub fn World.catch_up(edit self, now: Duration) {
  claim costs_nothing(old self, self) and keeps_other_pins(old self, self)
  claim if old @door_press is some(pressed) and not pressed.is_long_at(now) {
    @door_press is some(going_on) and identical(going_on, DoorPress { ..pressed, stood: none })
  } else {
    @door_press is none
  }

  claim if not old @is_dawn() and old @door_press is some(pressed) {
    if pressed.stood is none and pressed.is_long_at(now) {
      is_pin_toggled(old @colony, @colony, pressed.door)
    } else if pressed.stood is none or pressed.is_long_at(now) {
      identical(@colony, old @colony)
    }
  } else {
    identical(@colony, old @colony)
  }

  @acted_at = now
  @show_long_press(now)
  pressed = @door_press.take() else return
  if pressed.is_long_at(now) { return }
  @door_press = DoorPress { ..pressed, stood: none }
  if pressed.stood is some(standing) and not @is_dawn() {
    @colony.put_back(pressed.door, standing)
    @forget_refused_pins()
  }
}

// Picks the first door after the lit one, by number, that isn't pinned.
pub fn World.choose_another_door(edit self) {
  claim @colony.pinned == old @colony.pinned and costs_nothing(old self, self)

  lit = @colony.next_door()
  for ahead in 1..door_count {
    door = (lit + ahead) % door_count
    if not @colony.pinned.has(door) { return @choose_door(door) }
  }
}

pub fn World.pin_lit_door(edit self) {
  claim costs_nothing(old self, self)
  spec lit = old @colony.next_door()
  claim if not old @is_dawn() and not old @colony.is_last_free(lit) {
    @colony.pinned.has(lit) and is_pin_toggled(old @colony, @colony, lit)
  } else {
    identical(@colony, old @colony)
  }

  @toggle_pin(@colony.next_door())
}

pub fn World.free_doors(edit self) {
  claim costs_nothing(old self, self)
  claim old @is_dawn() or @colony.pinned.is_empty()

  @forget_refused_pins()
  if not @is_dawn() { @colony.free_doors() }
}

// A frame may come at any time before the page hears that a press has been lifted. Whenever it
// does, a short press picks its door, and a long one pins or frees it.
pub proof fn only_real_length_counts(before: World, frame: Duration, lifted: Duration) {
  claim if not before.is_dawn()
      and before.door_press is some(pressed)
      and pressed.stood is none
      and before.after_lift(frame, lifted) is some(after) {
    if lifted - pressed.began >= 500ms {
      is_pin_toggled(before.colony, after.colony, pressed.door)
    } else {
      after.colony.next_door() == pressed.door
        and after.colony.pinned == before.colony.pinned.filter(other => other != pressed.door)
    }
  }
}

// A claim can't call methods that edit, so it calls this.
fn World.after_lift(self, frame: Duration, lifted: Duration) -> World? {
  var next = self
  next.show_long_press(frame)
  next.catch_up(lifted)
  next.release_door()
  next
}
