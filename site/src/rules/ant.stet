// One ant: where it walks, what it carries, and the marks that it leaves.
import random { Rng }
import ./choice { Caste }
import ./conduct {
  carries_properly, comes_for, invites_along, is_delivering, moves_properly, returned_empty,
  bursts_sign_at, warns_of,
}
import ./hex { Branch, Room, nest }
import ./homeward { has_way_home, heeded_by, starts_way_home }
import ./maze { Maze, WaysHome }
import ./scent { Scents, full_warning }
import ./sugar { Sugar }

pub const passage_length = 1000

// A door hangs halfway along its passage, and an ant's feelers reach it from here.
pub const doorstep = 330
claim passage_length * 3 / 10 <= doorstep < passage_length / 2

const ticks_to_warn = 20
const ticks_to_load = 40
const ticks_in_nest = 50

pub type Place = standing(room: Room, ticks_left: Size) | walking(branch: Branch, progress: Size)

// `tried` has the branches that the ant has set out along since it left the nest, and hasn't yet
// come back from. It's disappointed while it knows of nothing worth trying behind it. It's homing
// if it last left a room with a grain, by the first step of its way home.
pub type Ant {
  pub readonly caste: Caste,
  pub readonly place: Place,
  pub readonly has_grain: Bool = false,
  pub readonly is_disappointed: Bool = false,
  pub readonly is_homing: Bool = false,
  pub readonly tried: List<Branch> = [],
  pub readonly pace: Size,
  way_back: Branch? = none,
}
  claim 0 < @pace < doorstep  // Every ant can walk, but not fast enough to skip over a door.
  claim not (@has_grain and @place is :standing(room, _) and room == nest)
  claim @place is :standing(_, _) or not @tried.is_empty()

// Ants differ a little in pace, so that they don't march in step.
pub fn Ant.new(caste: Caste, ticks_asleep: Size = 0, extra_pace: u8 = 0) -> Ant {
  Ant { caste, place: :standing(nest, ticks_asleep), pace: caste.pace + extra_pace }
}

// The room that it's in or last left. One that a door has turned back is walking toward that room,
// so its branch doesn't say.
pub fn Ant.last_room(self) -> Room {
  if @place is :standing(room, _) { room } else { @tried[@tried.size - 1].room }
}

pub fn Ant.step(
  edit self,
  maze: Maze,
  ways: WaysHome,
  edit scents: Scents,
  edit sugar: Sugar,
  edit rng: Rng,
) {
  require not @has_grain or sugar.carried > 0
  proved require ways.are_shortest(maze, Scents())
  spec heeded = heeded_by(old @caste, old scents)
  claim sugar.carried - Int(@has_grain) == old sugar.carried - Int(old @has_grain)
  claim @caste == old @caste
  claim moves_properly(old self, self, maze)
  claim @last_room() == (if @place is :standing(room, _) { room } else { old @last_room() })
  claim carries_properly(old self, self, (old sugar).heaps)
  claim sugar.delivered == old sugar.delivered + Int(is_delivering(old self))

  // It takes one grain from the heap that it comes for, if there's one left, and none from another.
  claim every k, heap in (old sugar).heaps {
    sugar.heaps[k].room == heap.room
      and sugar.heaps[k].grains == max(heap.grains - Int(comes_for(old self, heap)), 0)
  }

  // It lays and bursts just the warnings that it should, and leaves the others as they were.
  claim every branch: Branch {
    scents.warning(branch)
      == if warns_of(old self, self, branch, maze) {
        full_warning
      } else if bursts_sign_at(old self, self, branch) {
        0
      } else {
        (old scents).warning(branch)
      }
  }

  // "An ant marks a branch as bad only after trying it and returning empty." The claim above covers
  // this, but the brief's three rules are each claimed in their own words, so that a slip in an
  // exact claim can't take one with it.
  claim every branch: Branch {
    if scents.warning(branch) > (old scents).warning(branch) {
      returned_empty(old self, self, branch) and (branch.room == nest or maze.is_fork(branch.room))
    }
  }

  // Each sign that it bursts is listed just once, and no other is. The picture and a night's sparks
  // both go by that list.
  claim every branch: Branch {
    is_burst = bursts_sign_at(old self, self, branch) and (old scents).is_warned(branch)
    scents.bursts.count_of(branch) == (old scents).bursts.count_of(branch) + Int(is_burst)
  }

  // It lays gold just where it has carried a grain home, and only its warning covers any.
  claim every branch: Branch {
    (was, now) = ((old scents).invitation(branch), scents.invitation(branch))
    if invites_along(old self, self, branch) {
      now > 0 and now >= was
    } else {
      now == (if warns_of(old self, self, branch, maze) { 0 } else { was })
    }
  }

  // "Ordinary workers avoid a warned branch whenever an unwarned one is open." Any ant leaves a
  // room by an open branch.
  claim if old @place is :standing(room, _) and @place is :walking(taken, _) {
    all_warned = every other in maze.open_branches(room) { scents.is_warned(other) }
    taken.room == room
      and maze.is_open(taken)
      and (@caste == :scout or not scents.is_warned(taken) or all_warned)
  }

  // If it has a grain and a way home, it leaves a room by the first step of that way.
  claim if old @place is :standing(room, 0)
      and old @has_grain
      and has_way_home(room, maze, heeded) {
    @place is :walking(taken, _) and starts_way_home(taken, maze, heeded)
  }

  // It's homing after just those departures, and not after one with no grain or no way home.
  claim if old @place is :standing(room, _) and @place is :walking(_, _) {
    @is_homing == (@has_grain and has_way_home(room, maze, heeded))
  }

  match @place {
    :standing(room, 0) => @set_out(room, maze, ways, scents, edit rng)
    :standing(room, ticks_left) => @place = :standing(room, ticks_left - 1)
    :walking(branch, progress) if progress + @pace < passage_length => @walk(branch, progress, maze)
    :walking(branch, _) => @arrive(branch, maze, edit scents, edit sugar)
  }
}

fn Ant.set_out(edit self, room: Room, maze: Maze, ways: WaysHome, scents: Scents, edit rng: Rng) {
  proved require ways.are_shortest(maze, Scents())

  way = if @has_grain { choice.way_home(@caste, room, maze, ways, scents) } else { none }
  options = if way is some(steps) { [steps[0]] } else { choice.options(@caste, room, maze, scents) }
  weights = options.map(branch => @liking_for(branch, ways, scents))
  taken = choice.pick(options, weights, edit rng) else return
  left_behind = maze.open_branches(room).filter(branch => branch != taken)
  @is_disappointed =
    not @has_grain and room != nest and left_behind.all(branch => @despairs_of(branch, scents))
  @is_homing = way is not none
  @tried.push(taken)
  @place = :walking(taken, 0)
}

// An ant with a grain and no way home wanders as the others do if it's shut in. Otherwise it heads
// for the nest until a sign turns it aside, and so it paces until there's a clear way.
fn Ant.liking_for(self, branch: Branch, ways: WaysHome, scents: Scents) -> F64 {
  if @has_grain and ways.first_step(branch.room) == branch { return choice.appeal_of_home }
  if @way_back == branch and branch.room != nest { return 0.0 }
  if @tried.any(earlier => earlier.room == branch.end()) { return @caste.appeal_of_retreat }
  choice.appeal(@caste, branch, scents)
}

fn Ant.despairs_of(self, branch: Branch, scents: Scents) -> Bool {
  scents.is_warned(branch) or (@is_disappointed and @way_back == branch)
}

// An ant that finds a door shut in its face turns around. One that's past the doorstep slips by.
fn Ant.walk(edit self, branch: Branch, progress: Size, maze: Maze) {
  proved require @place == :walking(branch, progress)

  if progress < doorstep <= progress + @pace and not maze.is_open(branch) {
    @place = :walking(branch.reversed(), passage_length - progress)
    @is_disappointed = not @has_grain
  } else {
    @place = :walking(branch, progress + @pace)
  }
}

// `way_back` is the branch that the ant has just come out of, as seen from the room that it enters.
fn Ant.arrive(edit self, walked: Branch, maze: Maze, edit scents: Scents, edit sugar: Sugar) {
  way_back = walked.reversed()
  room = way_back.room
  var pause: Size = 0
  if @has_grain {
    // It can only speak for a passage on its way home. If it set out the other way, a door has
    // turned it back.
    if @is_homing and @tried.last() == walked {
      scents.invite(way_back)
      if @caste == :scout { scents.burst_passage(way_back) }
    }
  } else if sugar.pick_up(room) {
    (@has_grain, @is_disappointed, pause) = (true, false, ticks_to_load)
  } else if @is_disappointed and @tried.has(way_back) and (room == nest or maze.is_fork(room)) {
    scents.warn(way_back)
    pause = ticks_to_warn
  }

  if room == nest and @has_grain {
    sugar.deliver()
    (@has_grain, pause) = (false, ticks_in_nest)
  }

  if @tried.find_where(branch => branch.room == room) is some(index) { @tried.truncate(index) }
  (@place, @way_back) = (:standing(room, pause), way_back)
}
