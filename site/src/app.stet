// The page: a canvas that fills the window, and the controls that lie over it.
import browser
import gpu
import ./dialogs { GuardedFooter }
import ./game
import ./panels/controls { Controls, press_key }
import ./panels/forecast { DoorForecast }
import ./panels/help { Legend }
import ./panels/labels { HeapLabels }
import ./panels/pins { PinRefusal, Pins }
import ./panels/prices { PriceTag }
import ./panels/score { Score }
import ./panels/tags { Prizes }

var screen: HTMLCanvasElement? = none
var has_gpu: Bool? = none

// A browser may take its GPU away, as after a long sleep, and then have none for a while.
task find_gpu {
  loop {
    @has_gpu = await gpu.start()
    if @has_gpu == true {
      await gpu.lost()
      @has_gpu = none
    }

    await sleep(2s)
  }
}

task play {
  run while @has_gpu == true and @screen is some(canvas)

  await game.play(canvas)
}

view Page() {
  // If nothing had the focus, this would only get a copy of each key's event, without its real
  // time.
  <main class="dark" tabindex="-1" autofocus on.keydown={press_key(event)}>
    <canvas
      role="img"
      aria-label="Ants forage in a mossy maze at night. Golden trails lead to sugar, and violet signs warn of dead ends."
      style.cursor={game.cursor}
      data-ticks={game.world.colony.ticks}
      on.mount={
        @screen = element
        dialogs.listen_to_maze(element)
      }
      on.pointerdown={game.pointer_down(event)}
      on.pointermove={game.pointer_move(event)}
      on.pointerup={game.pointer_up(event)}
      on.pointercancel={game.pointer_cancel(event)}
      on.contextmenu={game.refuse_menu(event)}
      on.pointerleave={game.pointer_leave()}
    ></canvas>
    if @has_gpu == false {
      <p class="no-gpu">"This page needs a browser that has WebGPU."</p>
    } else {
      <Score/>
      <HeapLabels/>
      <Pins/>
      <Prizes/>
      <PinRefusal/>
      <PriceTag/>
      <GuardedFooter>
        <DoorForecast/>
        <Legend/>
        <Controls/>
      </GuardedFooter>
    }
  </main>
}
