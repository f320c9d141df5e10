// Presses on doors, in a world with no page.
import shading { vec2 }
import ./scene/layout
import ./test_helpers/maze_one { post }
import ./test_helpers/playing { DoorNumber, act, long_press, pointer_up, press, run_to }

test "a press on either arm's place chooses that door as it's released, and leaves the sugar alone" {
  var world = World(2)
  before = copy world.colony.sugar
  for k, door in copy world.colony.maze.doors {
    var player =
      press(edit world, layout.along(if k % 2 == 0 { door.shut } else { door.open }, 0.5))
    expect world.colony.next_door() == max(k - 1, 0)
    act(edit player, edit world, pointer_up)
    act(edit player, edit world, :drag(vec2(3, 0)))
    expect world.colony.next_door() == k and world.colony.sugar == before
  }
}

test "a press that slides off its door does nothing, even if it comes back or reaches another" {
  var world = World(2)
  before = copy world.colony.sugar
  hinges = world.barriers.map(barrier => barrier.hinge)
  var player = press(edit world, hinges[3])
  act(edit player, edit world, :drag(vec2(3, 0)))
  act(edit player, edit world, :drag(hinges[each(3, 4)]))
  act(edit player, edit world, pointer_up)
  expect world.colony.next_door() == 0 and world.colony.sugar == before
}

test "a press can slide along its door, or slip a little way over the edge of it" {
  var world = World(2)
  door = copy world.colony.maze.doors[3]
  var edge = copy world.barriers[3].hinge
  while target_at(edge + vec2(0.01, 0), world.colony) == :door(3) { edge += vec2(0.01, 0) }
  (to, lit) = each(
    (layout.along(door.shut, 0.5), 3),
    (layout.along(door.open, 0.5), 3),
    (edge + vec2(0.1, 0), 3),
    (edge + vec2(0.3, 0), 0),
  )
  var player = press(edit world, edge)
  act(edit player, edit world, :drag(to))
  act(edit player, edit world, pointer_up)
  expect world.colony.next_door() == lit
}

// The doors that are waiting, from the lit one on.
fn queue_of(take colony: Colony) -> List<DoorId> {
  var rest = colony, queue = List<DoorId>()
  for _ in rest.pinned.size..8 {
    queue.push(rest.next_door())
    rest.toggle_pin(rest.next_door())
  }

  queue
}

type Millis = Int where 0 <= it <= 1000

test "however far the frames run ahead of a press, the doors end up as its real length says" (
  pinned: List<DoorNumber>,
  door: DoorNumber,
  length: Millis,
  frame: Millis,
  is_lifted: Bool,
  is_on_beat: Bool,
) {
  set_time_limit(5m)
  var world = World.for_night(1)
  if is_on_beat { run_to(edit world, 15 * 60 - 1) }
  for one in pinned { long_press(edit world, one) }
  var right = copy world.colony
  (is_long, is_shown_long) = (length >= 500, frame >= 500)
  misses_turn =
    is_on_beat and is_shown_long and not is_long and world.colony.next_door() == door - 1

  var player = press(edit world, post(door), now: 7s)
  _ = player.show_long_press(edit world, 7s + frame * 1ms)
  if is_long and is_shown_long { right.toggle_pin(door - 1) }
  if is_on_beat {
    world.step()
    right.step()
  }

  ending = if is_lifted { pointer_up } else { :call_off }
  act(edit player, edit world, ending, now: 7s + length * 1ms)
  if is_long and not is_shown_long { right.toggle_pin(door - 1) }
  if is_lifted and not is_long { right.choose_door(door - 1) }

  // A turn can't be taken back, so a lit door that was shown as pinned on the beat takes the next.
  expect world.colony.pinned == right.pinned
  expect if misses_turn {
    world.colony.next_door() == door - 1
  } else {
    queue_of(world.colony) == queue_of(right)
  }
}

test "a short press on the last free door isn't left looking refused" {
  var world = World(1)
  for _ in 0..7 { world.pin_lit_door() }
  var player = press(edit world, post(8))
  refused = Refused { at: post(8), why: :last_free_door }
  expect player.show_long_press(edit world, 600ms) == Answer { subject: :pin, refused }
  expect player.act(edit world, :other, 300ms) == [Answer { subject: :pin }]
}

test "a long press that's first heard of with the next deed is answered before that deed" {
  var world = World(1)
  for _ in 0..7 { world.pin_lit_door() }
  var player = press(edit world, post(8))
  answers = player.act(edit world, :free_doors, 600ms)
  expect answers.map(answer => answer.refused?.why) == [some(Reason.last_free_door), none]
}
