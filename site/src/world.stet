// A colony, together with the things that are only there to be seen.
import ./rules/colony { Colony, ant_count }
import ./rules/hex { Branch }
import ./rules/scent { ticks_per_second }
import ./scene/bodies { Body }
import ./scene/marks { Mark }

pub type World {
  pub readonly maze_number: Int,
  pub colony: Colony,
  pub readonly bodies: List<Body>,
  pub readonly marks: Map<Branch, Mark>,
}

// A maze's number is its seed, so it's the same for everyone.
pub fn World.new(maze_number: Int) -> World {
  colony = Colony(maze_number)
  bodies = List.filled_by(ant_count, k => Body(colony.ants[k], k))
  var marks = Map<Branch, Mark>()
  for branch in colony.maze.dug { marks[branch] = Mark(branch) }
  World { maze_number, colony, bodies, marks }
}

// The page opens on a colony that's already at work.
pub fn World.opening() -> World {
  var world = World(1)
  world.run(32)
  world
}

pub fn World.step(edit self) {
  @colony.step()
  for k, ant in @colony.ants { @bodies[k].follow(ant) }
  for branch, edit mark in @marks { mark.follow(branch, @colony.scents) }
}

pub fn World.run(edit self, seconds: Size) {
  for _ in 0..seconds * ticks_per_second { @step() }
}

// The time in seconds, for shaders. It starts again each hour, before an F32 gets too coarse.
pub fn World.time(self) -> F32 {
  F32(@colony.ticks % (3600 * ticks_per_second)) / F32(ticks_per_second)
}
