// The page's state, and the loop that moves it on and draws it.
import browser
import graphics
import shading { Vec2, vec2 }
import ./dialogs
import ./hand { target_at }
import ./player { Deed, Player }
import ./progress
import ./refusals
import ./rules/night { NightNumber }
import ./rules/results { Outcome }
import ./rules/scent { ticks_per_second }
import ./scene/layout { Viewport }
import ./scene/scene { Scene }
import ./stamps { time_of }
import ./world { World }

// A hidden tab gets no frames, and the colony doesn't make up the lost time afterward.
const longest_frame_seconds = 0.1

const hurried_speed = 3

pub var world = World.opening()
var player = Player()
pub var viewport = Viewport { size: vec2(1280, 720) }
pub var is_paused = false
pub var is_hurried = false

pub live is_night = @world.night is not none

// How the night went, once it's dawn.
var outcome: Outcome? = none

// This is a place in the window, since the maze moves under it when the window is resized.
var pointer: Vec2? = none

// A browser may offer its menu after a long press has pinned a door or been ignored, or as the
// finger lifts, so this lasts until the next press.
var is_menu_refused = false

pub live hovered = if @pointer is some(point) {
  target_at(@viewport.to_world(point), @world.colony)
} else {
  none
}

pub live cursor: Literal = match @hovered {
  _ if @world.hand is not none => "grabbing"
  some(:heap(_)) => "grab"
  some(:door(_)) => "pointer"
  else => "default"
}

pub fn play(canvas: HTMLCanvasElement) {
  var scene = Scene(), last_frame = await Window.next_frame()

  // Starting halfway through a tick keeps a 60 Hz screen's jitter from skipping or doubling one.
  var ticks_due = 0.5
  loop {
    now = await Window.next_frame()
    seconds = min((now - last_frame) / 1000.0, longest_frame_seconds)
    last_frame = now
    if @player.show_long_press(edit @world, time_of(now)) is some(answer) { refusals.hear(answer) }
    ticks_due += seconds * F64(ticks_per_second)
    while ticks_due >= 1.0 {
      tick()
      ticks_due -= 1.0
    }

    fit_to(canvas)
    scene.draw(@world, @viewport, canvas)
  }
}

fn tick() {
  if @is_paused or (@is_night and dialogs.showing is some(:help | :night_list)) {
    @world.animate()
  } else {
    for _ in 0..(if @is_hurried { hurried_speed } else { 1 }) { @world.step() }
  }

  if @world.is_dawn() and @outcome is none {
    @outcome = progress.record(@world)
    show_card()
  }
}

fn show_card() {
  if @outcome is some(outcome) { dialogs.show(:card(outcome)) }
}

fn fit_to(canvas: HTMLCanvasElement) {
  graphics.resize_to_display(canvas)
  @viewport = Viewport {
    size: vec2(F32(max(canvas.client_width, 1)), F32(max(canvas.client_height, 1))),
  }
}

// `time` is when the player really did it.
pub fn act(deed: Deed, time: Duration) {
  for answer in @player.act(edit @world, deed, time) { refusals.hear(answer) }
}

// ## The pointer

fn point_of(event: PointerEvent) -> Vec2 { vec2(F32(event.x), F32(event.y)) }

fn place_of(event: PointerEvent) -> Vec2 { @viewport.to_world(point_of(event)) }

pub fn pointer_down(event: PointerEvent) {
  (is_main_button, time) = (event.button == 0, time_of(event.time_stamp))
  counts = is_main_button and not dialogs.is_too_soon(time)
  act(if counts { :pointer_down(event.id, place_of(event)) } else { :other }, time)
  @is_menu_refused = if counts { @player.is_pressing_door() } else { is_main_button }
}

pub fn refuse_menu(event: PointerEvent) {
  if @is_menu_refused { event.prevent_default() }
}

pub fn pointer_move(event: PointerEvent) {
  @pointer = point_of(event)
  if @player.dragger != event.id { return }
  if @player.is_pressing_door() { retrace(event) }
  act(:drag(place_of(event)), time_of(event.time_stamp))
}

// A busy page gets several moves as one event, and it matters when a press first slid off its door.
fn retrace(event: PointerEvent) {
  merged = browser.event_of(event.handle)?.as<browser.PointerEvent>() else return
  for move in merged.get_coalesced_events() {
    place = @viewport.to_world(vec2(F32(move.client_x), F32(move.client_y)))
    act(:drag(place), time_of(event.time_stamp - (merged.time_stamp - move.time_stamp)))
  }
}

// A finger leaves as it's lifted.
pub fn pointer_leave() { @pointer = none }

pub fn pointer_up(event: PointerEvent) { act(:pointer_up(event.id), time_of(event.time_stamp)) }

pub fn pointer_cancel(event: PointerEvent) {
  act(:pointer_cancel(event.id), time_of(event.time_stamp))
}

// ## Buttons and keys

pub fn toggle_pause() { @is_paused = not @is_paused }

pub fn toggle_hurry() { @is_hurried = not @is_hurried }

// At dawn, closing the list goes back to the card.
pub fn close_dialog() {
  dialogs.close()
  show_card()
}

fn start(take fresh: World) {
  dialogs.close()
  @world = fresh
  @player.leave_world()
  @is_paused = false
  @outcome = none
  refusals.clear()
}

pub fn start_next_maze() {
  if not @is_night { start(World(@world.maze_number + 1)) }
}

pub fn start_free_play() { start(World(@world.maze_number)) }

pub fn start_night(number: NightNumber) {
  if progress.results.is_open(number) { start(World.for_night(number)) }
}
