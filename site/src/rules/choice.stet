// How an ant picks its way out of a room.
import random { Rng }
import ./hex { Branch, Room }
import ./homeward { has_way_home, heeded_by, is_way_home }
import ./maze { Maze, WaysHome }
import ./scent { Scents, full_invitation, full_warning }

// An ant's pace is in thousandths of a passage for each tick. A searching worker seldom heads back
// the way it came. A scout does so more readily, or it would never leave a patch of warnings.
pub table Caste | pace: Size | appeal_of_retreat: F64 {
  worker        | 24         | 0.1
  scout         | 38         | 0.6
}

// The branches that an ant is willing to take. A worker only braves a warning if it has no choice.
pub fn options(caste: Caste, room: Room, maze: Maze, scents: Scents) -> List<Branch> {
  spec has_unwarned = any other in maze.open_branches(room) { not scents.is_warned(other) }
  claim every branch: Branch {
    is_shunned = caste == :worker and scents.is_warned(branch) and has_unwarned
    result.has(branch) == (branch.room == room and maze.is_open(branch) and not is_shunned)
  }

  open = maze.open_branches(room)
  unwarned = open.filter(branch => not scents.is_warned(branch))
  if caste == :scout or unwarned.is_empty() { open } else { unwarned }
}

// A scout's way home is the shortest that's open. So is a worker's, unless a sign faces it there,
// and only then does it take a search.
pub fn way_home(
  caste: Caste,
  room: Room,
  maze: Maze,
  ways: WaysHome,
  scents: Scents,
) -> List<Branch>? {
  proved require ways.are_shortest(maze, Scents())
  spec heeded = heeded_by(caste, scents)
  claim if result is some(route) {
    is_way_home(route, room, maze, heeded)
  } else {
    not has_way_home(room, maze, heeded)
  }

  shortest = try ways.route(room)
  if caste == :scout or not shortest.any(step => scents.is_warned(step)) { return shortest }
  maze.ways_home(heeded: scents).route(room)
}

// To an ant that has a grain, the nest's smell outweighs everything else.
pub const appeal_of_home = 1e9

// How much a branch draws a searching ant, where one with no scent has 1. Workers follow the gold.
// Scouts are bored by it, and are drawn to a warning more and more as it ages.
pub fn appeal(caste: Caste, branch: Branch, scents: Scents) -> F64 {
  gold = F64(scents.invitation(branch)) / F64(full_invitation)
  staleness = 1.0 - F64(scents.warning(branch)) / F64(full_warning)
  match caste {
    :worker => 1.0 + 8.0 * gold
    :scout if scents.is_warned(branch) => 0.02 + 12.0 * staleness
    :scout => 1.0 - 0.5 * gold
  }
}

// Picks at random, in proportion to the weights. Among branches that weigh nothing, any will do.
pub fn pick(branches: [Branch], weights: [F64], edit rng: Rng) -> Branch? {
  require weights.size == branches.size
  claim if result is some(branch) { branches.has(branch) } else { branches.is_empty() }

  if branches.is_empty() { return none }
  branches[rng.weighted(weights) else rng.below(branches.size)]
}
