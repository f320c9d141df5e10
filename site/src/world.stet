// A colony, together with the things that are only there to be seen.
import ./rules/colony { Colony, ant_count }
import ./rules/scent { ticks_per_second }
import ./scene/bodies { Body }

pub type World {
  pub readonly maze_number: Int,
  pub colony: Colony,
  pub readonly bodies: List<Body>,
}

// A maze's number is its seed, so it's the same for everyone.
pub fn World.new(maze_number: Int) -> World {
  colony = Colony(maze_number)
  World { maze_number, bodies: List.filled_by(ant_count, k => Body(colony.ants[k], k)), colony }
}

// The page opens on a colony that's already at work.
pub fn World.opening() -> World {
  var world = World(1)
  world.run(32)
  world
}

pub fn World.step(edit self) {
  @colony.step()
  for k, ant in @colony.ants { @bodies[k].follow(ant) }
}

pub fn World.run(edit self, seconds: Size) {
  for _ in 0..seconds * ticks_per_second { @step() }
}
