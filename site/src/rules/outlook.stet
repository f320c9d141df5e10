// What the player is told, and the ants aren't: how each heap stands, and what a door would change.
import ./hex { Room }
import ./maze { Maze, WaysHome }
import ./scent { Scents }

// A room is `warned` if there's a warning on the shortest way from the nest to it.
pub type Access = clear | warned | shut_off

pub fn access_to(room: Room, ways: WaysHome, scents: Scents) -> Access {
  route = ways.route(room) else return :shut_off
  if route.any(step => scents.is_warned(step.reversed())) { :warned } else { :clear }
}

// The steps are added up over the heaps.
pub type Forecast = shuts_off | lets_in | lengthens(steps: Int) | shortens(steps: Int) | same

// What turning a door would do to the ways to these rooms.
pub fn forecast(maze: Maze, door: Size, rooms: [Room]) -> Forecast {
  var turned = copy maze
  turned.turn(door)
  (before, after) = (maze.ways_home(), turned.ways_home())
  var extra_steps = 0, lets_in = false
  for room in rooms {
    match (before.route(room)?.size, after.route(room)?.size) {
      (some(_), none) => return :shuts_off
      (none, some(_)) => lets_in = true
      (some(steps_before), some(steps_after)) => extra_steps += steps_after - steps_before
      (none, none) => {}
    }
  }

  if lets_in { return :lets_in }
  if extra_steps == 0 { return :same }
  if extra_steps > 0 { :lengthens(extra_steps) } else { :shortens(-extra_steps) }
}
