// A line about what the next door will do, or what the door under the pointer would.
import ../game
import ../rules/outlook { Forecast, forecast }
import ../rules/scent { ticks_per_second }

pub fn describe(outcome: Forecast) -> Text {
  match outcome {
    :shuts_off => "shut off a heap"
    :lets_in => "open a way to a heap"
    :lengthens(steps) => "put the sugar {steps.with_noun("step", "steps")} farther away"
    :shortens(steps) => "bring the sugar {steps.with_noun("step", "steps")} nearer"
    :same => "leave the sugar no nearer or farther"
  }
}

expect describe(:lengthens(1)) == "put the sugar 1 step farther away"
expect describe(:shortens(4)) == "bring the sugar 4 steps nearer"

pub view DoorForecast() {
  live next = game.world.colony.next_door()
  live door = if game.hovered is some(:door(hovered)) { hovered } else { @next }
  live seconds = game.world.colony.ticks_to_turn().ceil_div(ticks_per_second)

  // These seldom change, so the forecast isn't worked out again on every frame.
  live maze = game.world.colony.maze
  live rooms = game.world.colony.sugar.heaps.map(heap => heap.room)
  live outcome = forecast(@maze, @door, @rooms)

  if game.world.is_dawn() {
    <p id="forecast">"It's dawn, and the colony has stopped."</p>
    return
  }

  <p id="forecast">
    if @door == @next {
      "In {@seconds} s, the lit door will "
    } else {
      "If you pick this door, it will "
    }
    <b
      class.bad={@outcome is :shuts_off | :lengthens(_)}
      class.good={@outcome is :lets_in | :shortens(_)}
    >
      "{describe(@outcome)}."
    </b>
  </p>
}
