import math { tau }
import shading { Vec2, direction, vec2 }
import test_tabs { BrowserTab, open_tab, wait }
import ../rules/hex { Branch, Room, nest }
import ../test_helpers/looking { look, look_at_hour }
import ../test_helpers/pressing { mouse }
import ../test_helpers/tabs { open_world, redraw, skip, tall, twin_of, wait_for_tick, wide }
import ../world { World }
import ../scene/bodies { Body }
import ../scene/layout { Viewport, center }

with test_tabs

test "a browser with no GPU is told so" {
  expect open_tab("/").is_visible("This page needs a browser that has WebGPU.")
}

fn is_clear_of_ants(world: World, place: Vec2) -> Bool {
  world.bodies.all(body => (body.at - place).length() > 0.25)
}

fn is_bare(world: World, room: Room) -> Bool {
  (scents, out) = (world.colony.scents, room.branches())
  is_clear_of_ants(world, center(room))
    and world.colony.sugar.heap_in(room) is none
    and world.colony.maze.doors.all(door => door.shut.room != room)
    and (out + out.map(branch => branch.reversed())).all(
      branch => scents.invitation(branch) + scents.warning(branch) == 0
    )
}

test "the rooms are sandy and there's moss around the maze, in a wide window or a tall one" {
  set_time_limit(180s)
  tab = open_world(viewport: each(wide, tall))
  world = twin_of(tab)
  rooms = world.colony.ways.rooms().filter(room => is_bare(world, room))
  expect rooms.size > 10
  for room in rooms[..10] { expect look(tab, center(room)).is_sand() }
  expect look(tab, layout.maze_reach * 0.97).is_moss()
}

// An ant of the wanted kind that has nothing near enough to cover it.
fn lone_body(world: World, is_wanted: fn(Body) -> Bool) -> Body {
  world.bodies.last_where(
    body => is_wanted(body)
      and body.at.length() > 1
      and world.piles.all(pile => (pile.at - body.at).length() > 0.7)
      and world.barriers.all(barrier => (barrier.hinge - body.at).length() > 0.8)
      and world.bodies.count(other => (other.at - body.at).length() < 0.4) == 1
  ) else panic("no such ant is on its own")
}

test "workers are rust red, scouts are cyan, and a grain shows in the jaws that hold one" {
  set_time_limit(180s)
  tab = open_world()
  world = twin_of(tab)
  scout = lone_body(world, body => body.is_scout)
  laden = lone_body(world, body => not body.is_scout and body.has_grain)
  empty = lone_body(world, body => not body.is_scout and not body.has_grain)
  expect look(tab, scout.at - scout.forward * 0.1).is_cyan()
  expect look(tab, empty.at - empty.forward * 0.08).is_rust()
  expect look(tab, laden.at + laden.forward * (laden.size * 1.14)).is_white()
  expect not look(tab, empty.at + empty.forward * (empty.size * 1.14)).is_white()
}

test "a sign stands at each warned branch and no other, and strong invitations are golden" {
  set_time_limit(180s)
  tab = open_world()
  world = twin_of(tab)
  scents = world.colony.scents
  var signs = 0, braids = 0
  for branch, mark in world.marks {
    if world.colony.maze.is_fork(branch.room)
        and is_clear_of_ants(world, mark.sign_at)
        and is_clear_of_ants(world, center(branch.room)) {
      place = layout.along(branch, if branch.room == nest { 0.5 } else { 0.35 })
      has_sign = look(tab, place).is_lilac() and look(tab, place + vec2(0, 0.07)).is_violet()
      expect has_sign == scents.is_warned(branch)
      if scents.is_warned(branch) { signs += 1 }
    }

    on_braid = layout.along(branch, 0.9)
    if scents.invitation(branch) > 1000
        and is_clear_of_ants(world, on_braid)
        and world.colony.sugar.heap_in(branch.end()) is none {
      expect look(tab, on_braid).is_gold()
      braids += 1
    }
  }

  expect signs > 5 and braids > 3
}

// Whether both of a barrier's colors show along the line across the middle of a passage.
fn is_barred(tab: BrowserTab, branch: Branch) -> Bool {
  across = layout.heading(branch).perpendicular()
  colors =
    [F32(-0.06), 0, 0.06].map(offset => look(tab, layout.along(branch, 0.5) + across * offset))
  colors.all(color => color.r > 200)
    and colors.any(color => color.g < 130)
    and colors.any(color => color.is_white())
}

test "a barrier lies across each shut passage, and a pile of sugar is in each heap's room" {
  set_time_limit(180s)
  tab = open_world()
  colony = twin_of(tab).colony
  for door in colony.maze.doors {
    expect is_barred(tab, door.shut) and not is_barred(tab, door.open)
  }

  for heap in colony.sugar.heaps { expect look(tab, center(heap.room)).is_white() }
}

test "a heap can be dragged to another room, in a wide window or a tall one" {
  set_time_limit(180s)
  tab = open_world(viewport: each(wide, tall))
  (from, to) = (twin_of(tab).piles[1].at, center(Room { column: -1, row: 4 }))
  mouse.drag(tab, from, to + vec2(0.3, 0))
  mouse.lift(tab)
  wait(400ms)
  redraw(tab)
  expect look(tab, to).is_white()
  expect not look(tab, from).is_white()
}

test "a door that's clicked gets the dial, and swings when that's full" {
  set_time_limit(12m)
  tab = open_world()
  world = twin_of(tab)
  (door, on_dial) = (world.colony.maze.doors[6], world.barriers[6].hinge + vec2(0.17, 0))
  expect not look(tab, on_dial).is_coral()
  mouse.press(tab, world.barriers[6].hinge)
  skip(tab, 11s)
  expect look(tab, on_dial).is_coral() and is_barred(tab, door.shut)
  skip(tab, 4s)
  expect is_barred(tab, door.open) and not is_barred(tab, door.shut)
}

test "a quarter of the way through a door's wait, its dial is lit from twelve o'clock to three" {
  set_time_limit(10m)
  tab = open_world(viewport: Viewport { size: each(vec2(1280, 800), vec2(390, 800)) })
  wait_for_tick(tab, 60 * 60 + 15 * 60 / 4)
  tab.press("p")
  redraw(tab)
  world = twin_of(tab)
  hinge = world.barriers[world.colony.next_door()].hinge
  hours = List.filled_by(12, hour => hour)
  expect hours.filter(hour => look_at_hour(tab, hinge, 0.17, F32(hour) + 0.5).is_coral())
    == [0, 1, 2]
}

test "each sign's ring is used up from the top, and the dial fills clockwise, whichever way the maze stands" {
  set_time_limit(10m)
  tab = open_world(viewport: Viewport { size: each(vec2(1100, 700), vec2(700, 1100)) })
  wait_for_tick(tab, 60 * 60 + 15 * 60 * 2 / 3)
  tab.press("p")
  redraw(tab)
  world = twin_of(tab)
  var signs = 0
  for branch, mark in world.marks {
    // With this much left, the ring takes in four o'clock and eight, but not eleven or one.
    if 40 * 60 < world.colony.scents.warning(branch) < 75 * 60
        and is_clear_of_ants(world, mark.sign_at)
        and world.barriers.all(barrier => (barrier.hinge - mark.sign_at).length() > 0.8) {
      lit = [F32(1), 4, 6, 8, 11].filter(
        hour => look_at_hour(tab, mark.sign_at, 0.14, hour).g > 100
      )
      expect lit == [4, 6, 8]
      signs += 1
    }
  }

  expect signs >= 3
  hinge = world.barriers[world.colony.next_door()].hinge
  expect [F32(1), 4, 7, 9, 11].filter(hour => look_at_hour(tab, hinge, 0.17, hour).is_coral())
    == [1, 4, 7]
}

test "the nest is a dark hole in a bright mound, and pebbles line the lanes" {
  set_time_limit(180s)
  tab = open_world()
  expect look(tab, vec2(0.06, 0.06)).r < 70 and look(tab, vec2(-0.3, 0.05)).r > 150
  world = twin_of(tab)
  lane = world.colony.maze.dug.keys().first_where(
    branch => branch.side == :east
      and branch.room.row == -4
      and is_bare(world, branch.room)
      and is_bare(world, branch.end())
  ) else panic("no lane along the top is bare")
  edge = List.filled_by(8, k => look(tab, layout.along(lane, 0.3 + F32(k) * 0.05) - vec2(0, 0.28)))
  expect edge.count(color => color.b > 80) >= 4
}

test "flowers are open near the nest but not yet far from it, and a firefly is out" {
  set_time_limit(180s)
  tab = open_world()
  world = twin_of(tab)
  pink_ones = world.garden.flowers
    .filter(flower => flower.quirk > 0.8)
    .sorted_by(flower => flower.at.length())
  expect look(tab, pink_ones[0].at + vec2(0.045, 0)).is_pink()
  expect not look(tab, pink_ones[pink_ones.size - 1].at + vec2(0.045, 0)).is_pink()
  firefly =
    world.garden.fireflies(world.time()).max_by(one => one.color.g) else panic("there are none")
  glow = look(tab, firefly.at)
  expect glow.g > 220 and glow.g > glow.b
}

test "a sign that's proved wrong flies apart in sparks" {
  set_time_limit(10m)
  tab = open_world()
  var future = twin_of(tab)
  while not future.marks.any((_, mark) => 0.3 < mark.burst < 0.32) { future.step() }
  wait_for_tick(tab, future.colony.ticks)
  redraw(tab)
  mark = twin_of(tab).marks.values().first_where(one => 0.3 < one.burst < 0.4)
    else panic("it was missed")

  // There are twelve sparks, which by now have flown this far.
  sparks =
    List.filled_by(12, k => look(tab, mark.sign_at + direction((F32(k) + 0.5) * tau / 12) * 0.59))
  expect sparks.count(color => color.is_gold()) >= 10
}
