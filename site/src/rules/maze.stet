// The passages, and the doors that swing across them.
import ./hex { Branch, Room, Side, nest }

// A door is hinged between two neighboring branches of a room, and always shuts one of them.
pub data Door { shut: Branch, open: Branch }

pub fn Door.turned(self) -> Door { Door { shut: @open, open: @shut } }

fn Door.blocks(self, branch: Branch) -> Bool { branch == @shut or branch == @shut.reversed() }

// `dug` has both branches of every passage, whether or not a door is shutting it.
pub type Maze { pub readonly dug: Set<Branch>, pub readonly doors: List<Door> }
  claim every branch in @dug { @dug.has(branch.reversed()) }

pub fn Maze.new() -> Maze { Maze { dug: Set(), doors: [] } }

pub fn Maze.dig(edit self, branch: Branch) {
  @dug.add(branch)
  @dug.add(branch.reversed())
}

pub fn Maze.hang(edit self, door: Door) {
  @dig(door.shut)
  @dig(door.open)
  @doors.push(door)
}

pub fn Maze.turn(edit self, door: Size) {
  require door < @doors.size

  @doors[door] = @doors[door].turned()
}

spec fn join_the_same_rooms(one: Branch, other: Branch) -> Bool {
  (one.room == other.room and one.end() == other.end())
    or (one.room == other.end() and one.end() == other.room)
}

// Each door shuts just one passage, and from both of its ends.
pub fn Maze.is_open(self, branch: Branch) -> Bool {
  spec is_barred = any door in @doors { join_the_same_rooms(door.shut, branch) }
  claim result == (@dug.has(branch) and not is_barred)

  @dug.has(branch) and not @doors.any(door => door.blocks(branch))
}

pub fn Maze.open_branches(self, room: Room) -> List<Branch> {
  claim every branch: Branch {
    result.has(branch) == (branch.room == room and @is_open(branch))
  }

  room.branches().filter(branch => @is_open(branch))
}

pub fn Maze.passage_count(self, room: Room) -> Int {
  room.branches().count(branch => @dug.has(branch))
}

pub fn Maze.has_room(self, room: Room) -> Bool { @passage_count(room) > 0 }

pub fn Maze.rooms(self) -> List<Room> {
  var rooms = Set<Room>()
  for branch in @dug { rooms.add(branch.room) }
  rooms.keys()
}

pub fn Maze.is_fork(self, room: Room) -> Bool {
  claim result == (Side.all.count(side => @dug.has(Branch { room, side })) > 2)

  @passage_count(room) >= 3
}

// The shortest way home from each room that has one. Ants know it by the smell of the nest.
pub type WaysHome { first_steps: Map<Room, Branch> }

pub fn Maze.ways_home(self) -> WaysHome {
  var first_steps = Map<Room, Branch>(), waiting = Deque<Room>()
  waiting.push_back(nest)
  while waiting.pop_front() is some(room) {
    for branch in @open_branches(room) {
      if branch.end() == nest or first_steps.has(branch.end()) { continue }
      first_steps[branch.end()] = branch.reversed()
      waiting.push_back(branch.end())
    }
  }

  WaysHome { first_steps }
}

// The rooms that can reach the nest, from the nearest to the farthest.
pub fn WaysHome.rooms(self) -> List<Room> { @first_steps.keys() }

pub fn WaysHome.first_step(self, room: Room) -> Branch? { @first_steps.get(room) }

// The whole way from a room to the nest, or none if doors have cut the room off.
pub fn WaysHome.route(self, from: Room) -> List<Branch>? {
  var route = List<Branch>(), room = from
  while room != nest {
    step = try @first_step(room)
    route.push(step)
    room = step.end()
  }

  route
}

// Whether a route goes through a passage, in either direction.
pub fn passes(route: [Branch], passage: Branch) -> Bool {
  route.has(passage) or route.has(passage.reversed())
}
