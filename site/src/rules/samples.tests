// A small maze for the tests of the rules.
//
//                   dead_end
//                  /
//     nest -- fork -- porch -- pantry
//                          \
//                           cellar
//
// The porch has a door, which begins by shutting the cellar and can turn to shut the pantry.
import ./hex { Branch, Room, nest }
import ./maze { Door, Maze }

pub const fork = Room { column: 1, row: 0 }
pub const dead_end = Room { column: 2, row: -1 }
pub const porch = Room { column: 2, row: 0 }
pub const pantry = Room { column: 3, row: 0 }
pub const cellar = Room { column: 2, row: 1 }

pub const to_fork = Branch { room: nest, side: :east }
pub const to_dead_end = Branch { room: fork, side: :north_east }
pub const to_porch = Branch { room: fork, side: :east }
pub const to_pantry = Branch { room: porch, side: :east }
pub const to_cellar = Branch { room: porch, side: :south_east }

pub fn small_maze() -> Maze {
  var small = Maze()
  for branch in [to_fork, to_dead_end, to_porch] { small.dig(branch) }
  small.hang(Door { shut: to_cellar, open: to_pantry })
  small
}
