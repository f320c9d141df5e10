// What the player is told, and the ants aren't: how each heap stands, what a door would change, and
// why a crowd has stopped.
import ./ant { Ant }
import ./hex { Room }
import ./homeward { has_way_home, heeded_by }
import ./maze { Maze, WaysHome }
import ./scent { Scents }

// A room is `warned` if there's a warning on the shortest way from the nest to it.
pub type Access = clear | warned | shut_off

pub fn access_to(room: Room, ways: WaysHome, scents: Scents) -> Access {
  route = ways.route(room) else return :shut_off
  if route.any(step => scents.is_warned(step.reversed())) { :warned } else { :clear }
}

// The steps are added up over the heaps.
pub type Forecast = shuts_off | lets_in | lengthens(steps: Int) | shortens(steps: Int) | same

// What turning a door would do to the ways to these rooms.
pub fn forecast(maze: Maze, door: Size, rooms: [Room]) -> Forecast {
  var turned = copy maze
  turned.turn(door)
  (before, after) = (maze.ways_home(), turned.ways_home())
  var extra_steps = 0, lets_in = false
  for room in rooms {
    match (before.route(room)?.size, after.route(room)?.size) {
      (some(_), none) => return :shuts_off
      (none, some(_)) => lets_in = true
      (some(steps_before), some(steps_after)) => extra_steps += steps_after - steps_before
      (none, none) => {}
    }
  }

  if lets_in { return :lets_in }
  if extra_steps == 0 { return :same }
  if extra_steps > 0 { :lengthens(extra_steps) } else { :shortens(-extra_steps) }
}

// How many ants have a grain and no way home.
pub data Stranded { shut_in: Int, held_up: Int }

spec fn is_shut_in(one: Ant, maze: Maze) -> Bool {
  one.has_grain and not has_way_home(one.last_room(), maze, Scents())
}

spec fn is_held_up(one: Ant, maze: Maze, scents: Scents) -> Bool {
  one.has_grain
    and not has_way_home(one.last_room(), maze, heeded_by(one.caste, scents))
    and not is_shut_in(one, maze)
}

pub fn count_stranded(ants: [Ant], maze: Maze, ways: WaysHome, scents: Scents) -> Stranded {
  proved require ways.are_shortest(maze, Scents())
  claim result.shut_in == ants.count(one => is_shut_in(one, maze))
  claim result.held_up == ants.count(one => is_held_up(one, maze, scents))

  // One search does for all the workers.
  clear_ways = maze.ways_home(heeded: scents)
  var shut_in = 0, held_up = 0
  for k, one in ants {
    invariant held_up == ants[..k].count(other => is_held_up(other, maze, scents))

    if not one.has_grain { continue }
    if ways.route(one.last_room()) is none {
      shut_in += 1
    } else if one.caste == :worker and clear_ways.route(one.last_room()) is none {
      held_up += 1
    }
  }

  Stranded { shut_in, held_up }
}
