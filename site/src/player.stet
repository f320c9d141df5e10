// What the player does to a world, and when they really did it. The whole life of a press on a door
// is here, since it lasts from one deed to another.
import shading { Vec2 }
import ./hand { target_at }
import ./rules/colony { Colony, DoorId, Standing, is_only_rearranged, is_pin_toggled }
import ./rules/night { Refusal, price_of_moves }
import ./scene/layout { center }
import ./world { World, costs_nothing }

// A pointer is the mouse or one finger. Only the dragger's moves are deeds. `other` is a key, a
// button or a press that does nothing to the world.
pub type Deed =
  | pointer_down(pointer: Int, at: Vec2)
  | drag(to: Vec2)
  | pointer_up(pointer: Int)
  | pointer_cancel(pointer: Int)
  | lift_another_heap
  | nudge_heap(direction: Vec2)
  | finish_move
  | call_off
  | choose_another_door
  | pin_lit_door
  | free_doors
  | open_dialog
  | other

pub type Subject = move | pin
pub type Reason = of_move(Refusal) | last_free_door

// `at` is the place in the maze that it's about.
pub data Refused { at: Vec2, why: Reason }

// What the page has to say about moves or about pins, in place of what it last said. With no
// refusal, that's nothing.
pub data Answer { subject: Subject, refused: Refused? = none }

// Of several fingers, only the last to land can drag.
pub type Player { pub readonly dragger: Int? = none, door_press: DoorPress? = none }

pub fn Player.new() -> Player { Player {} }

// The player never presses a door and holds a heap at once.
spec fn Player.has_one_grip(self, world: World) -> Bool {
  @door_press is none or world.hand is none
}

// Every deed comes through here. `now` is when it was really done, which on a busy page may be
// before the latest frame.
pub fn Player.act(edit self, edit world: World, deed: Deed, now: Duration) -> List<Answer> {
  // World claims these of each of its own methods, and they hold of a whole deed too.
  claim is_only_rearranged((old world).colony, world.colony)
  claim if (old world).night is some(before) {
    world.night?.sparks == before.sparks - price_of_moves((old world).colony, world.colony)
  }

  claim world.night?.number == (old world).night?.number
  claim if (old world).is_dawn() {
    identical(world.colony, (old world).colony) and world.night == (old world).night
  }

  claim if (old self).has_one_grip(old world) { @has_one_grip(world) }
  claim if not (old world).is_dawn()
      and (old self).has_one_grip(old world)
      and deed is :pointer_up(pointer)
      and old @dragger == pointer
      and old @door_press is some(pressed) {
    ends_by_its_length(pressed, now, (old world).colony, world.colony)
  }

  settled = @settle_press(edit world, now)
  [settled, @carry_out(edit world, deed, now)].filter_map(answer => answer)
}

fn Player.carry_out(edit self, edit world: World, deed: Deed, now: Duration) -> Answer? {
  match deed {
    :pointer_down(pointer, at) => @land(edit world, pointer, at, now)
    :drag(to) => @drag(edit world, to)
    :pointer_up(pointer) => if @dragger == pointer { return @end_drag(edit world) }
    :pointer_cancel(pointer) => if @dragger == pointer { return @call_off(edit world) }
    :lift_another_heap => @lift_another_heap(edit world)
    :nudge_heap(direction) => world.nudge(direction)
    :finish_move => return @finish_move(edit world)
    :call_off => return @call_off(edit world)
    :choose_another_door => world.choose_another_door()
    :pin_lit_door => return pin_lit_door(edit world)
    :free_doors => {
      world.free_doors()
      return Answer { subject: :pin }
    }
    // In free play, a heap is still held under a dialog.
    :open_dialog => if world.night is not none or @is_pressing_door() {
      return @call_off(edit world)
    }
    :other => {}
  }

  none
}

fn pin_lit_door(edit world: World) -> Answer? {
  if world.is_dawn() { return none }
  answer = answer_to_toggling(world.colony.next_door(), world)
  world.pin_lit_door()
  answer
}

// This has to be asked before the door's pin is toggled.
fn answer_to_toggling(door: DoorId, world: World) -> Answer {
  if not world.colony.is_last_free(door) { return Answer { subject: :pin } }
  Answer {
    subject: :pin,
    refused: Refused { at: world.barriers[door].hinge, why: :last_free_door },
  }
}

// ## Pointers and heaps

// A press on bare ground fetches the nearest heap, so that sugar can be moved with one tap.
fn Player.land(edit self, edit world: World, pointer: Int, at: Vec2, now: Duration) {
  (@dragger, @door_press) = (pointer, none)
  world.call_off_move()
  match target_at(at, world.colony) {
    some(:door(door)) => @door_press = DoorPress { door, landed_at: at, began: now }
    some(:heap(heap) | :ground(heap)) => {
      world.lift_heap(heap)
      world.drag(at)
    }
    none => {}
  }
}

fn Player.drag(edit self, edit world: World, to: Vec2) {
  if @door_press is some(pressed) and pressed.has_slid_off(to, world.colony) { @door_press = none }
  world.drag(to)
}

fn Player.end_drag(edit self, edit world: World) -> Answer? {
  @dragger = none
  if not @is_pressing_door() { return @finish_move(edit world) }
  @pick_pressed_door(edit world)
  Answer { subject: :pin }
}

// In a night this ends a drag, so that the pointer's release can't pay for a heap it didn't pick.
fn Player.lift_another_heap(edit self, edit world: World) {
  if world.night is not none { @dragger = none }
  @door_press = none
  world.lift_another_heap()
}

fn Player.finish_move(edit self, edit world: World) -> Answer? {
  room = try world.hand?.room
  @dragger = none
  refused = world.finish_move().map(why => Refused { at: center(room), why: :of_move(why) })
  Answer { subject: :move, refused }
}

// Calls off a press on a door, or the move of a heap.
fn Player.call_off(edit self, edit world: World) -> Answer {
  claim world.hand is none and @door_press is none and identical(world.colony, (old world).colony)

  (@dragger, @door_press) = (none, none)
  world.call_off_move()
  Answer { subject: :move }
}

// ## A press on a door
//
// It begins in `land`. Frames show it as long once it's half a second old, but the pointer may have
// lifted already, unheard. So it's only settled by the next deed, which knows its own real time. If
// it's still short as the pointer lifts, it picks its door.

// Once it has been shown as long, `stood` is how the door stood before that.
data DoorPress { door: DoorId, landed_at: Vec2, began: Duration, stood: Standing? = none }

const long_press_time = 500ms

fn DoorPress.is_long_at(self, now: Duration) -> Bool {
  claim result == (now - @began >= 500ms)

  now - @began >= long_press_time
}

// A resting finger slips by a few pixels, which mustn't end a press at the very edge of a door.
const slip_reach = 0.2

fn DoorPress.has_slid_off(self, point: Vec2, colony: Colony) -> Bool {
  (point - @landed_at).length() > slip_reach and target_at(point, colony) != :door(@door)
}

pub fn Player.is_pressing_door(self) -> Bool { @door_press is not none }

// A press mustn't outlast the world that it began in.
pub fn Player.leave_world(edit self) { @door_press = none }

// A press pins or frees no door but its own.
spec fn keeps_other_pins(player: Player, before: World, after: World) -> Bool {
  if player.door_press is some(pressed) {
    after.colony.pinned.filter(other => other != pressed.door)
      == before.colony.pinned.filter(other => other != pressed.door)
  }
}

// A short press has picked its door, and a long one has pinned or freed it, unless a frame had.
spec fn ends_by_its_length(
  pressed: DoorPress,
  lifted: Duration,
  before: Colony,
  after: Colony,
) -> Bool {
  if lifted - pressed.began < 500ms {
    after.next_door() == pressed.door
      and after.pinned == before.pinned.filter(other => other != pressed.door)
  } else if pressed.stood is none {
    is_pin_toggled(before, after, pressed.door)
  } else {
    identical(after, before)
  }
}

// Each frame calls this, so that a long press pins or frees its door before the pointer lifts. Dawn
// calls the press off.
pub fn Player.show_long_press(edit self, edit world: World, now: Duration) -> Answer? {
  claim costs_nothing(old world, world) and keeps_other_pins(old self, old world, world)
  claim if not (old world).is_dawn()
      and old @door_press is some(pressed)
      and pressed.stood is none
      and pressed.is_long_at(now) {
    is_pin_toggled((old world).colony, world.colony, pressed.door)
  } else {
    identical(world.colony, (old world).colony)
  }

  if world.is_dawn() { @door_press = none }
  pressed = try copy @door_press
  if pressed.stood is not none or not pressed.is_long_at(now) { return none }
  @door_press = DoorPress { ..pressed, stood: world.colony.standing_of(pressed.door) }
  answer = answer_to_toggling(pressed.door, world)
  world.toggle_pin(pressed.door)
  answer
}

// A press that's long by `now` has had its effect and is over. One that isn't goes on, and has had
// none, so what a frame showed of it is taken back.
fn Player.settle_press(edit self, edit world: World, now: Duration) -> Answer? {
  claim costs_nothing(old world, world) and keeps_other_pins(old self, old world, world)
  claim if not (old world).is_dawn()
      and old @door_press is some(pressed)
      and not pressed.is_long_at(now) {
    @door_press is some(going_on) and identical(going_on, DoorPress { ..pressed, stood: none })
  } else {
    @door_press is none
  }

  claim if not (old world).is_dawn() and old @door_press is some(pressed) {
    if pressed.stood is none and pressed.is_long_at(now) {
      is_pin_toggled((old world).colony, world.colony, pressed.door)
    } else if pressed.stood is none or pressed.is_long_at(now) {
      identical(world.colony, (old world).colony)
    }
  } else {
    identical(world.colony, (old world).colony)
  }

  answer = @show_long_press(edit world, now)
  pressed = try @door_press.take()
  if pressed.is_long_at(now) { return answer }
  @door_press = DoorPress { ..pressed, stood: none }
  world.put_door_back(pressed.door, try pressed.stood)
  Answer { subject: :pin }
}

// Ends a short press.
fn Player.pick_pressed_door(edit self, edit world: World) {
  claim @door_press is none and costs_nothing(old world, world)
  claim if not (old world).is_dawn() and old @door_press is some(pressed) {
    world.colony.next_door() == pressed.door
      and world.colony.pinned == (old world).colony.pinned.filter(other => other != pressed.door)
  } else {
    identical(world.colony, (old world).colony)
  }

  if @door_press.take() is some(pressed) { world.choose_door(pressed.door) }
}

// A frame may come at any time before the page hears that a press has been lifted. Whenever it
// does, a short press picks its door, and a long one pins or frees it.
pub proof fn only_real_length_counts(
  player: Player,
  before: World,
  pointer: Int,
  frame: Duration,
  lifted: Duration,
) {
  claim if player.after_lift(before, frame, :pointer_up(pointer), lifted) returns after {
    if not before.is_dawn()
        and player.has_one_grip(before)
        and player.dragger == pointer
        and player.door_press is some(pressed)
        and pressed.stood is none {
      ends_by_its_length(pressed, lifted, before.colony, after.colony)
    }
  }
}

// A claim can't call methods that edit, so it calls this.
fn Player.after_lift(self, before: World, frame: Duration, lift: Deed, lifted: Duration) -> World {
  var player = copy self, world = before
  _ = player.show_long_press(edit world, frame)
  _ = player.act(edit world, lift, lifted)
  world
}
