// The passages, and the doors that swing across them.
import ./hex { Branch, Room, Side, nest }
import ./homeward { can_take, gets_home, has_way_home, is_way_home, leads }
import ./scent { Scents }

// A door is hinged between two neighboring branches of a room, and always shuts one of them.
pub data Door { shut: Branch, open: Branch }

pub fn Door.turned(self) -> Door { Door { shut: @open, open: @shut } }

fn Door.blocks(self, branch: Branch) -> Bool { branch == @shut or branch == @shut.reversed() }

// `dug` has both branches of every passage, whether or not a door is shutting it.
pub type Maze { pub readonly dug: Set<Branch>, pub readonly doors: List<Door> }
  claim every branch in @dug { @dug.has(branch.reversed()) }

pub fn Maze.new() -> Maze { Maze { dug: Set(), doors: [] } }

pub fn Maze.dig(edit self, branch: Branch) {
  @dug.add(branch)
  @dug.add(branch.reversed())
}

pub fn Maze.hang(edit self, door: Door) {
  @dig(door.shut)
  @dig(door.open)
  @doors.push(door)
}

pub fn Maze.turn(edit self, door: Size) {
  require door < @doors.size

  @doors[door] = @doors[door].turned()
}

spec fn join_the_same_rooms(one: Branch, other: Branch) -> Bool {
  (one.room == other.room and one.end() == other.end())
    or (one.room == other.end() and one.end() == other.room)
}

// Each door shuts just one passage, and from both of its ends.
pub fn Maze.is_open(self, branch: Branch) -> Bool {
  spec is_barred = any door in @doors { join_the_same_rooms(door.shut, branch) }
  claim result == (@dug.has(branch) and not is_barred)

  @dug.has(branch) and not @doors.any(door => door.blocks(branch))
}

pub fn Maze.open_branches(self, room: Room) -> List<Branch> {
  claim every branch: Branch {
    result.has(branch) == (branch.room == room and @is_open(branch))
  }

  room.branches().filter(branch => @is_open(branch))
}

pub fn Maze.passage_count(self, room: Room) -> Int {
  room.branches().count(branch => @dug.has(branch))
}

pub fn Maze.has_room(self, room: Room) -> Bool { @passage_count(room) > 0 }

pub fn Maze.rooms(self) -> List<Room> {
  var rooms = Set<Room>()
  for branch in @dug { rooms.add(branch.room) }
  rooms.keys()
}

pub fn Maze.is_fork(self, room: Room) -> Bool {
  claim result == (Side.all.count(side => @dug.has(Branch { room, side })) > 2)

  @passage_count(room) >= 3
}

// The shortest way home from each room that has one. Ants know it by the smell of the nest.
// `steps` is how long each way is.
pub type WaysHome { first_steps: Map<Room, Branch>, steps: ProofOnly<SpecMap<Room, Int>> }
  claim counts_down(@first_steps, @steps)

// Each first step leads to a room that's one step nearer the nest.
spec fn counts_down(first_steps: Map<Room, Branch>, steps: SpecMap<Room, Int>) -> Bool {
  steps.get(nest) == 0
    and every room: Room { steps.has(room) == (room == nest or first_steps.has(room)) }
    and every room, step in first_steps { step.room == room and steps[room] > 0 }
    and every room, step in first_steps {
      every next: Room {
        if step.leads_to(next) { steps.has(next) and steps[room] == steps[next] + 1 }
      }
    }
}

// Each first step can be taken, and no other step would be a short cut.
pub spec fn WaysHome.are_shortest(self, maze: Maze, heeded: Scents) -> Bool {
  opaque

  every _, step in @first_steps { can_take(step, maze, heeded) } and every next: Room {
    if @steps.has(next) { has_no_short_cut(next, @steps, maze, heeded) }
  }
}

// Any room that's one step from `next` has a way home that's at most one step longer.
spec fn has_no_short_cut(
  next: Room,
  steps: SpecMap<Room, Int>,
  maze: Maze,
  heeded: Scents,
) -> Bool {
  every step: Branch {
    if can_take(step, maze, heeded) and step.leads_to(next) {
      steps.has(step.room) and steps[step.room] <= steps[next] + 1
    }
  }
}

spec fn leads_to_any(step: Branch, rooms: [Room]) -> Bool {
  any room in rooms { step.leads_to(room) }
}

fn Maze.steps_into(self, rooms: [Room], heeded: Scents) -> List<Branch> {
  claim every step: Branch {
    result.has(step) == (can_take(step, self, heeded) and leads_to_any(step, rooms))
  }

  var found = List<Branch>()
  for room in rooms {
    for side in Side.all {
      step = Branch { room, side }.reversed()
      if @is_open(step) and not heeded.is_warned(step) { found.push(step) }
    }
  }

  found
}

// Spreads out from the nest a step at a time. No way takes a step that a heeded sign faces.
pub fn Maze.ways_home(self, heeded: Scents = Scents()) -> WaysHome {
  claim result.are_shortest(self, heeded)

  var first_steps = Map<Room, Branch>(), farthest: List<Room> = [nest]
  spec var steps = SpecMap<Room, Int>().with_entry(nest, 0)
  spec var reach = 0
  while not farthest.is_empty() {
    invariant counts_down(first_steps, steps) and 0 <= reach <= first_steps.size + 1 - farthest.size
    invariant every _, step in first_steps { can_take(step, self, heeded) }
    invariant every room: Room { farthest.has(room) == (steps.get(room) == reach) }
    invariant every room: Room {
      if steps.has(room) { steps[room] <= reach }
    }

    invariant every room: Room {
      if steps.has(room) and steps[room] < reach { has_no_short_cut(room, steps, self, heeded) }
    }

    inward = @steps_into(farthest, heeded)
    spec known = steps
    prove every step in inward {
      can_take(step, self, heeded) and every next: Room {
        if step.leads_to(next) { known.get(next) == reach }
      }
    }

    prove every step: Branch {
      every next in farthest {
        if can_take(step, self, heeded) and step.leads_to(next) { inward.has(step) }
      }
    }

    farthest.clear()
    for k, step in inward {
      invariant counts_down(first_steps, steps) and reach <= first_steps.size - farthest.size
      invariant every _, first in first_steps { can_take(first, self, heeded) }
      invariant every room: Room {
        steps.get(room) == (if farthest.has(room) { some(reach + 1) } else { known.get(room) })
      }

      invariant every room in farthest { not known.has(room) }
      invariant every done in inward[..k] { steps.has(done.room) }

      if step.room == nest or first_steps.has(step.room) { continue }
      first_steps[step.room] = step
      spec steps = steps.with_entry(step.room, reach + 1)
      farthest.push(step.room)
    }

    spec reach += 1
  }

  WaysHome { first_steps, steps: proof_only(steps) }
}

proof fn no_way_is_shorter(
  ways: WaysHome,
  other: [Branch],
  from: Room,
  maze: Maze,
  heeded: Scents,
) {
  about ways.are_shortest(maze, heeded), gets_home(other, from, maze, heeded)

  require ways.are_shortest(maze, heeded) and gets_home(other, from, maze, heeded)

  claim ways.steps.has(from) and ways.steps[from] <= other.size

  if other.size > 0 {
    next = if other.size > 1 { other[1].room } else { nest }
    no_way_is_shorter(ways, other[1..], next, maze, heeded)
  }
}

// The rooms that can reach the nest, from the nearest to the farthest.
pub fn WaysHome.rooms(self) -> List<Room> { @first_steps.keys() }

pub fn WaysHome.first_step(self, room: Room) -> Branch? { @first_steps.get(room) }

// The whole way from a room to the nest, or none if doors or heeded signs have cut the room off.
pub fn WaysHome.route(self, from: Room) -> List<Branch>? {
  claim every maze: Maze {
    every heeded: Scents {
      if @are_shortest(maze, heeded) {
        if result is some(found) {
          is_way_home(found, from, maze, heeded)
        } else {
          not has_way_home(from, maze, heeded)
        }
      }
    }
  }

  var route = List<Branch>(), room = from
  while room != nest {
    invariant leads(route, from, room) and every step in route { @first_step(step.room) == step }
    invariant @steps.has(room) == @steps.has(from)
    invariant if @steps.has(from) { @steps[room] + route.size == @steps[from] }

    step = try @first_step(room)
    route.push(step)
    room = step.end()
  }

  route
}

// Whether a route goes through a passage, in either direction.
pub fn passes(route: [Branch], passage: Branch) -> Bool {
  route.has(passage) or route.has(passage.reversed())
}
