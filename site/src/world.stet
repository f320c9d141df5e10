// A colony, together with the things that are only there to be seen.
import ./rules/colony { Colony }

pub type World { pub readonly maze_number: Int, pub colony: Colony }

// A maze's number is its seed, so it's the same for everyone.
pub fn World.new(maze_number: Int) -> World { World { maze_number, colony: Colony(maze_number) } }

pub fn World.step(edit self) { @colony.step() }
