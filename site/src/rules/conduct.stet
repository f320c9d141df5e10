// What an ant may do in one tick, as the claims put it. `before` and `after` are the same ant on
// each side of the tick. Ant.step claims these of one ant, and Colony.step of them all.
import ./ant { Ant, doorstep, passage_length }
import ./hex { Branch, Room, nest }
import ./maze { Maze }
import ./scent { ticks_per_second }
import ./sugar { Heap }

// ## Walking

pub spec fn moves_properly(before: Ant, after: Ant, maze: Maze) -> Bool {
  after.pace == before.pace
    and takes_one_step(before, after, maze)
    and is_stopped_by_doors(before, after, maze)
    and only_tries_by_walking(before, after)
    and uses_each_try_once(before, after)
    and remembers_setting_out(before, after)
    and only_judges_on_leaving(before, after)
}

// It never jumps, and never dawdles. Once its pause is over, it leaves a room by an open branch,
// and stays only if there's none. Only a shut door ahead turns it around, and that's on the spot.
spec fn takes_one_step(before: Ant, after: Ant, maze: Maze) -> Bool {
  match (before.place, after.place) {
    (:standing(room, 0), :walking(taken, progress)) =>
      taken.room == room and maze.is_open(taken) and progress == 0
    (:standing(room, 0), _) => after.place == before.place and maze.open_branches(room).is_empty()
    (:standing(room, ticks_left), _) => after.place == :standing(room, ticks_left - 1)
    (:walking(branch, from), :walking(now, to)) if now == branch =>
      to == from + before.pace and to < passage_length
    (:walking(branch, from), :walking(now, to)) => now == branch.reversed()
      and to == passage_length - from
      and from < doorstep
      and not maze.is_open(branch)
    (:walking(branch, from), :standing(room, pause)) =>
      room == branch.end() and from + before.pace >= passage_length and pause <= ticks_per_second
  }
}

// A door stops an ant that hasn't yet reached it, even if it shut after the ant set out.
spec fn is_stopped_by_doors(before: Ant, after: Ant, maze: Maze) -> Bool {
  if before.place is :walking(branch, from) and from < doorstep and not maze.is_open(branch) {
    after.place is :walking(now, to)
      and now == (if to < doorstep { branch } else { branch.reversed() })
  }
}

// A branch only comes to count as tried when the ant starts to walk along it.
spec fn only_tries_by_walking(before: Ant, after: Ant) -> Bool {
  every branch in after.tried {
    before.tried.has(branch) or after.place == :walking(branch, 0)
  }
}

// Once the ant is back in a room, it has to try a branch there afresh before it may warn of it.
spec fn uses_each_try_once(before: Ant, after: Ant) -> Bool {
  if before.place is :walking(_, _) and after.place is :standing(room, _) {
    every branch in after.tried { branch.room != room }
  }
}

// While an ant is walking, its last try is the branch that it set out along.
spec fn remembers_setting_out(before: Ant, after: Ant) -> Bool {
  if after.place is :walking(branch, _) {
    after.tried.last()
      == (if before.place is :walking(_, _) { before.tried.last() } else { branch })
  }
}

// Whether an ant is homing is settled as it leaves a room, whatever then happens along the passage.
spec fn only_judges_on_leaving(before: Ant, after: Ant) -> Bool {
  after.is_homing == before.is_homing
    or (before.place is :standing(_, _) and after.place is :walking(_, _))
}

// The ant has just carried a grain along the whole of the first step of its way home. One that a
// door turned back also comes out at the end of a branch, but it never set out along that one.
spec fn came_homeward(before: Ant, after: Ant) -> Bool {
  before.has_grain
    and before.is_homing
    and before.place is :walking(along, _)
    and before.tried.last() == along
    and after.place is :standing(_, _)
}

// ## Warnings

// The ant came back out of a branch that it had tried, with no sugar.
pub spec fn returned_empty(before: Ant, after: Ant, branch: Branch) -> Bool {
  before.tried.has(branch)
    and before.place is :walking(along, _)
    and along.reversed() == branch
    and after.place is :standing(room, _)
    and room == branch.room
    and not before.has_grain
    and not after.has_grain
}

// A disappointed ant marks the branch that it has returned from, but only at a fork or the nest.
pub spec fn warns_of(before: Ant, after: Ant, branch: Branch, maze: Maze) -> Bool {
  returned_empty(before, after, branch)
    and before.is_disappointed
    and (branch.room == nest or maze.is_fork(branch.room))
}

// A scout's way home has just taken it through the branch's passage, in either direction, which
// bursts any sign that's there.
pub spec fn bursts_sign_at(before: Ant, after: Ant, branch: Branch) -> Bool {
  before.caste == :scout
    and came_homeward(before, after)
    and before.place is :walking(along, _)
    and (along == branch or along.reversed() == branch)
}

// ## Sugar

// The ant's next step takes it into the room.
spec fn is_entering(one: Ant, room: Room) -> Bool {
  one.place is :walking(branch, progress)
    and progress + one.pace >= passage_length
    and branch.leads_to(room)
}

pub spec fn comes_for(one: Ant, heap: Heap) -> Bool {
  not one.has_grain and is_entering(one, heap.room)
}

pub spec fn is_delivering(one: Ant) -> Bool { one.has_grain and is_entering(one, nest) }

// It only gets a grain as it enters a heap's room, and it keeps that until it enters the nest.
pub spec fn carries_properly(before: Ant, after: Ant, heaps: [Heap]) -> Bool {
  if before.has_grain {
    after.has_grain == not is_delivering(before)
  } else if after.has_grain {
    any heap in heaps { heap.grains > 0 and comes_for(before, heap) }
  }
}

// ## Gold

// The ant's way home has just taken it through the passage, and the gold points back the way it
// came.
pub spec fn invites_along(before: Ant, after: Ant, branch: Branch) -> Bool {
  came_homeward(before, after) and before.place is :walking(along, _) and along.reversed() == branch
}
