// A colony, together with the things that are only there to be seen.
import shading { Vec2 }
import ./hand { Hand, target_at }
import ./rules/colony { Colony, ant_count, is_only_rearranged, ticks_between_turns }
import ./rules/digging { door_count }
import ./rules/flow { Flow }
import ./rules/hex { Branch }
import ./rules/scent { ticks_per_second }
import ./rules/sugar { HeapId, heap_count }
import ./scene/barriers { Barrier }
import ./scene/bodies { Body, jostle }
import ./scene/garden { Garden }
import ./scene/layout
import ./scene/marks { Mark }
import ./scene/piles { Pile }

pub type World {
  pub readonly maze_number: Int,
  pub readonly colony: Colony,
  pub readonly flow: Flow = Flow(),
  pub readonly bodies: List<Body>,
  pub readonly marks: Map<Branch, Mark>,
  pub readonly barriers: List<Barrier>,
  pub readonly piles: List<Pile>,
  pub readonly garden: Garden,
  pub readonly hand: Hand? = none,
}
  // Nothing that the player does, and nothing that's only for show, can get around a tick's rules.
  claim every method except [step_colony, step, run] { is_only_rearranged(old @colony, @colony) }

// A maze's number is its seed, so it's the same for everyone.
pub fn World.new(maze_number: Int) -> World {
  colony = Colony(maze_number)
  bodies = List.filled_by(ant_count, k => Body(colony.ants[k], k))
  var marks = Map<Branch, Mark>()
  for branch in colony.maze.dug { marks[branch] = Mark(branch) }
  barriers = colony.maze.doors.map(door => Barrier(door))
  piles = colony.sugar.heaps.map(heap => Pile(heap))
  World { maze_number, garden: Garden(colony.maze), colony, bodies, marks, barriers, piles }
}

// The page opens on a colony that's already at work. What's seen needs only the last few seconds to
// catch up with it.
pub fn World.opening() -> World {
  var world = World(1)
  for _ in 0..59 * ticks_per_second { world.step_colony() }
  world.run(3)
  world
}

// ## Time

fn World.step_colony(edit self) {
  claim identical(@colony, (old @colony).after_tick())

  @colony.step()
  if @colony.ticks % ticks_per_second == 0 { @flow.record(@colony.sugar.delivered) }
}

pub fn World.step(edit self) {
  claim identical(@colony, (old @colony).after_tick())

  @step_colony()
  jostle(edit @bodies)
  for k, ant in @colony.ants { @bodies[k].follow(ant) }
  for branch, edit mark in @marks { mark.follow(branch, @colony.scents) }
  @garden.follow(@flow)
  @animate()
}

// Moves the things that answer to the player, which they do even while the colony is paused.
pub fn World.animate(edit self) {
  claim identical(@colony, old @colony)

  waited = 1 - F32(@colony.ticks_to_turn()) / F32(ticks_between_turns)
  for k, door in @colony.maze.doors {
    @barriers[k].follow(door, if k == @colony.next_door() { waited } else { none })
  }

  for k, heap in @colony.sugar.heaps {
    is_fresh = heap.grains > @piles[k].grains
    if is_fresh and @hand?.heap == k { @hand = none }
    if is_fresh { @piles[k] = Pile(heap) }
    @piles[k].follow(heap, if @hand?.heap == k { @hand?.at } else { none })
  }
}

pub fn World.run(edit self, seconds: Size) {
  for _ in 0..seconds * ticks_per_second { @step() }
}

// The time in seconds, for shaders. It starts again each hour, before an F32 gets too coarse.
pub fn World.time(self) -> F32 {
  F32(@colony.ticks % (3600 * ticks_per_second)) / F32(ticks_per_second)
}

// ## The player

// A press on bare ground fetches the nearest heap, so that sugar can be moved with one tap.
pub fn World.press(edit self, point: Vec2) {
  @let_go()
  target = target_at(point, @colony) else return
  match target {
    :door(door) => @colony.choose_door(door)
    :heap(heap) | :ground(heap) => {
      @lift(heap)
      @drag(point)
    }
  }
}

fn World.lift(edit self, heap: HeapId) {
  @hand = Hand { heap, at: layout.center(@colony.sugar.heaps[heap].room) }
}

pub fn World.drag(edit self, point: Vec2) {
  if edit @hand is some(held) { held.move_to(point, edit @colony) }
}

pub fn World.let_go(edit self) { @hand = none }

pub fn World.lift_another_heap(edit self) {
  @lift(if @hand is some(held) { (held.heap + 1) % heap_count } else { 0 })
}

pub fn World.nudge(edit self, direction: Vec2) {
  if edit @hand is some(held) { held.nudge(direction, edit @colony) }
}

pub fn World.choose_another_door(edit self) {
  @colony.choose_door((@colony.next_door() + 1) % door_count)
}
