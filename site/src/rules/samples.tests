// Mazes for the tests of the rules. This is the small one.
//
//                   dead_end
//                  /
//     nest -- fork -- porch -- pantry
//                          \
//                           cellar
//
// The porch has a door, which begins by shutting the cellar and can turn to shut the pantry.
import random
import ./digging { dig_maze }
import ./hex { Branch, Room, nest }
import ./maze { Door, Maze }
import ./scent { Scents }

pub const fork = Room { column: 1, row: 0 }
pub const dead_end = Room { column: 2, row: -1 }
pub const porch = Room { column: 2, row: 0 }
pub const pantry = Room { column: 3, row: 0 }
pub const cellar = Room { column: 2, row: 1 }

pub const to_fork = Branch { room: nest, side: :east }
pub const to_dead_end = Branch { room: fork, side: :north_east }
pub const to_porch = Branch { room: fork, side: :east }
pub const to_pantry = Branch { room: porch, side: :east }
pub const to_cellar = Branch { room: porch, side: :south_east }

pub fn small_maze() -> Maze {
  var small = Maze()
  for branch in [to_fork, to_dead_end, to_porch] { small.dig(branch) }
  small.hang(Door { shut: to_cellar, open: to_pantry })
  small
}

// The small maze with a second way home from the porch, which takes four steps and not two.
pub const short_way: List<Branch> = [to_porch.reversed(), to_fork.reversed()]

pub const long_way: List<Branch> = [
  Branch { room: porch, side: :south_west },
  Branch { room: Room { column: 1, row: 1 }, side: :west },
  Branch { room: Room { column: 0, row: 1 }, side: :west },
  Branch { room: Room { column: -1, row: 1 }, side: :north_east },
]

pub fn looped_maze() -> Maze {
  var looped = small_maze()
  for step in long_way { looped.dig(step) }
  looped
}

// A full-sized maze, some of whose doors have been turned.
pub fn played_maze(seed: u32, turned: [Bool]) -> Maze {
  var rng = random.new(seed)
  var played = dig_maze(edit rng)
  for door, is_turned in turned {
    if is_turned { played.turn(door) }
  }

  played
}

// A slow model of the ways home. It leaves out the rooms that are shut off, or whose every way
// home has one of the heeded signs facing it.
pub fn steps_from_nest(maze: Maze, heeded: Scents = Scents()) -> Map<Room, Int> {
  open = maze.dug.keys()
    .filter(branch => maze.is_open(branch) and not heeded.is_warned(branch.reversed()))
  var steps = Map<Room, Int>()
  steps[nest] = 0
  for so_far in 0..maze.rooms().size {
    for branch in open {
      if steps.get(branch.room) == so_far and not steps.has(branch.end()) {
        steps[branch.end()] = so_far + 1
      }
    }
  }

  steps
}
