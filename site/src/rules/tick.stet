// What the whole colony may do in one tick, as the claims put it. `ticks_faded` is 1 for the tick,
// and 0 for just the part of it in which the ants move.
import ./ant { Ant }
import ./colony { Colony, ant_count }
import ./conduct {
  carries_properly, comes_for, invites_along, is_delivering, moves_properly, returned_empty,
  bursts_sign_at, warns_of,
}
import ./hex { Branch }
import ./scent { ticks_per_second }
import ./sugar { Heap }

// A door that turns in a tick does so after the ants have moved.
pub spec fn all_ants_move(before: Colony, after: Colony) -> Bool {
  every k, one in before.ants { moves_properly(one, after.ants[k], before.maze) }
}

// Wherever a warning has appeared or grown, some ant has just come back empty.
pub spec fn new_warnings_are_earned(before: Colony, after: Colony) -> Bool {
  every branch: Branch {
    if after.scents.warning(branch) > before.scents.warning(branch) {
      any k in 0..ant_count { returned_empty(before.ants[k], after.ants[k], branch) }
    }
  }
}

// A new warning has 100 seconds left, and one that a scout has burst has none. If both happen in
// one tick, either may come last. Any other warning only fades.
pub spec fn warnings_follow_ants(before: Colony, after: Colony, ticks_faded: Size) -> Bool {
  every branch: Branch {
    is_laid = any k, one in before.ants { warns_of(one, after.ants[k], branch, before.maze) }
    is_burst = any k, one in before.ants { bursts_sign_at(one, after.ants[k], branch) }
    left = after.scents.warning(branch)
    if is_laid or is_burst {
      (is_laid and left == 100 * ticks_per_second) or (is_burst and left == 0)
    } else {
      left == max(before.scents.warning(branch) - ticks_faded, 0)
    }
  }
}

// A sign only bursts as a scout comes through its passage with a grain, and never by running out.
pub spec fn bursts_are_earned(before: Colony, after: Colony) -> Bool {
  every branch in after.scents.bursts {
    any k, one in before.ants { bursts_sign_at(one, after.ants[k], branch) }
  }
}

// A worker that had an unwarned way out passes no warning, unless a scout has just burst it. Scouts
// move first, so a way that's unwarned after the tick was unwarned when the worker chose.
pub spec fn workers_heed_warnings(before: Colony, after: Colony, ticks_faded: Size) -> Bool {
  every k, one in before.ants {
    every other: Branch {
      if one.caste == :worker
          and one.place is :standing(room, _)
          and after.ants[k].place is :walking(taken, _)
          and other.room == room
          and before.maze.is_open(other)
          and after.scents.warning(other) == 0 {
        before.scents.warning(taken) <= ticks_faded
          or any j, scout in before.ants { bursts_sign_at(scout, after.ants[j], taken) }
      }
    }
  }
}

// Gold is only laid on a grain's way home. A new warning covers it, and otherwise it only fades.
pub spec fn gold_follows_grains(before: Colony, after: Colony, ticks_faded: Size) -> Bool {
  every branch: Branch {
    is_laid = any k, one in before.ants { invites_along(one, after.ants[k], branch) }
    is_covered = any k, one in before.ants { warns_of(one, after.ants[k], branch, before.maze) }
    faded = max(before.scents.invitation(branch) - ticks_faded, 0)
    left = after.scents.invitation(branch)
    if is_laid {
      is_covered or (left > 0 and left >= faded)
    } else {
      left == (if is_covered { 0 } else { faded })
    }
  }
}

// Grains only go from a heap to the nest, and each one that gets there counts once.
pub spec fn deliveries_are_earned(before: Colony, after: Colony) -> Bool {
  after.sugar.delivered == before.sugar.delivered + before.ants.count(one => is_delivering(one))
    and every k, one in before.ants { carries_properly(one, after.ants[k], before.sugar.heaps) }
}

// What's left of a heap once each ant that's coming for it has had a grain.
pub spec fn grains_left(heap: Heap, ants: [Ant]) -> Int {
  max(heap.grains - ants.count(one => comes_for(one, heap)), 0)
}
