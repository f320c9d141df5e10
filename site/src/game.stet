// The page's state, and the loop that moves it on and draws it.
import browser
import graphics
import shading { Vec2, vec2 }
import ./hand { target_at }
import ./rules/scent { ticks_per_second }
import ./scene/layout { Viewport }
import ./scene/scene { Scene }
import ./world { World }

// A hidden tab gets no frames, and the colony doesn't try to catch up afterward.
const longest_frame_seconds = 0.1

pub var world = World.opening()
pub var viewport = Viewport { size: vec2(1280, 720) }
var pointer: Vec2? = none

// Of several fingers, only the last to land can drag.
var dragger: Int? = none

pub live hovered = if @pointer is some(point) { target_at(point, @world.colony) } else { none }

pub live cursor: Literal = match @hovered {
  _ if @world.hand is not none => "grabbing"
  some(:heap(_)) => "grab"
  some(:door(_)) => "pointer"
  else => "default"
}

pub fn play(canvas: HTMLCanvasElement) {
  var scene = Scene(), last_frame = await Window.next_frame()

  // Starting halfway through a tick keeps a 60 Hz screen's jitter from skipping or doubling one.
  var ticks_due = 0.5
  loop {
    now = await Window.next_frame()
    seconds = min((now - last_frame) / 1000.0, longest_frame_seconds)
    last_frame = now
    ticks_due += seconds * F64(ticks_per_second)
    while ticks_due >= 1.0 {
      @world.step()
      ticks_due -= 1.0
    }

    fit_to(canvas)
    scene.draw(@world, @viewport, canvas)
  }
}

fn fit_to(canvas: HTMLCanvasElement) {
  graphics.resize_to_display(canvas)
  @viewport = Viewport {
    size: vec2(F32(max(canvas.client_width, 1)), F32(max(canvas.client_height, 1))),
  }
}

// ## The pointer

fn place_of(event: PointerEvent) -> Vec2 { @viewport.to_world(vec2(F32(event.x), F32(event.y))) }

pub fn press(event: PointerEvent) {
  if event.button != 0 { return }
  @dragger = event.id
  @world.press(place_of(event))
}

pub fn move_pointer(event: PointerEvent) {
  @pointer = place_of(event)
  if @dragger == event.id { @world.drag(place_of(event)) }
}

pub fn release(event: PointerEvent) {
  if @dragger != event.id { return }
  @dragger = none
  @world.let_go()
}
