// What a way home is, as the claims put it. `heeded` has the signs that the ant goes round.
import ./choice { Caste }
import ./hex { Branch, Room, nest }
import ./maze { Maze }
import ./scent { Scents }

pub spec fn heeded_by(caste: Caste, scents: Scents) -> Scents {
  if caste == :scout { Scents() } else { scents }
}

// A sign only faces an ant that sets out along its own branch, so the back of one doesn't count.
pub spec fn can_take(step: Branch, maze: Maze, heeded: Scents) -> Bool {
  opaque

  maze.is_open(step) and not heeded.is_warned(step)
}

// Each step starts where the one before it ended.
pub spec fn leads(route: [Branch], from: Room, to: Room) -> Bool {
  from == (if route.is_empty() { to } else { route[0].room }) and every k, step in route {
    step.leads_to(if k + 1 < route.size { route[k + 1].room } else { to })
  }
}

pub spec fn gets_home(route: [Branch], from: Room, maze: Maze, heeded: Scents) -> Bool {
  leads(route, from, nest) and every step in route { can_take(step, maze, heeded) }
}

pub spec fn has_way_home(from: Room, maze: Maze, heeded: Scents) -> Bool {
  opaque

  any route: List<Branch> { gets_home(route, from, maze, heeded) }
}

// Where several are equally short, each of them counts.
pub spec fn is_way_home(route: [Branch], from: Room, maze: Maze, heeded: Scents) -> Bool {
  gets_home(route, from, maze, heeded) and every other: List<Branch> {
    if gets_home(other, from, maze, heeded) { route.size <= other.size }
  }
}

pub spec fn starts_way_home(step: Branch, maze: Maze, heeded: Scents) -> Bool {
  opaque

  any route: List<Branch> {
    route.first() == step and is_way_home(route, step.room, maze, heeded)
  }
}
