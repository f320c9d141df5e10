// The buttons and the keys.
import icons { Icon }
import shading { vec2 }
import widgets/shortcuts { Command }
import widgets/tooltips
import ../dialogs
import ../game
import ../player { Deed }
import ../stamps { time_of }
import ./dawn { DawnCard }
import ./help { Help }
import ./night_list { NightList }

table Action  | label: Str                     | keys: Str {
  next_door   | "Pick another door"            | "d"
  pin_door    | "Pin the lit door"             | "h"
  free_doors  | "Free all pinned doors"        | "u"
  next_heap   | "Lift a heap, or the next one" | "s"
  left        | "Carry it left"                | "left"
  right       | "Carry it right"               | "right"
  up          | "Carry it up"                  | "up"
  down        | "Carry it down"                | "down"
  finish_move | "Pay and move it, in a night"  | "enter"
  call_off    | "Let it go"                    | "escape"
  pause       | "Pause"                        | "p"
  hurry       | "Fast forward"                 | "f"
  new_maze    | "New maze"                     | "n"
  nights      | "Nights"                       | "l"
  show_help   | "How it works"                 | "?"
}

const commands = Action.all.map(id => Command { id, label: id.label, keys: id.keys })

var listener = shortcuts.Listener()

pub fn press_key(event: KeyEvent) {
  // Unless it's paying for a move, Enter is left to press the button that has the focus.
  is_paying = game.is_night and (game.world.hand is not none or event.repeat)
  offered = commands.filter(command => command.id != :finish_move or is_paying)
  chosen = @listener.press(event, offered) else return

  // If H repeated while it's held, it would pin door after door.
  if chosen != :pin_door or not event.repeat { perform(chosen, time_of(event.time_stamp)) }
}

fn perform(chosen: Action, time: Duration) {
  game.act(deed_of(chosen), time)
  match chosen {
    :pause => game.toggle_pause()
    :hurry => game.toggle_hurry()
    :new_maze => game.start_next_maze()
    :nights => dialogs.show(:night_list)
    :show_help => dialogs.show(:help)
    else => {}
  }
}

// The arrows go by how the maze looks on the screen.
fn deed_of(chosen: Action) -> Deed {
  match chosen {
    :next_door => :choose_another_door
    :pin_door => :pin_lit_door
    :free_doors => :free_doors
    :next_heap => :lift_another_heap
    :left => :nudge_heap(game.viewport.orient(vec2(-1, 0)))
    :right => :nudge_heap(game.viewport.orient(vec2(1, 0)))
    :up => :nudge_heap(game.viewport.orient(vec2(0, -1)))
    :down => :nudge_heap(game.viewport.orient(vec2(0, 1)))
    :finish_move => :finish_move
    :call_off => :call_off
    :nights | :show_help => :open_dialog
    :pause | :hurry | :new_maze => :other
  }
}

pub view Controls() {
  <div class="tools">
    <Tool does={:nights} class="named">"Nights"</Tool>
    <Tool does={:pause} aria-pressed={game.is_paused}><Icon name={icons.pause}/></Tool>
    <Tool does={:hurry} aria-pressed={game.is_hurried}><Icon name={icons.fast_forward}/></Tool>
    <Tool does={:new_maze} disabled={game.is_night}><Icon name={icons.shuffle}/></Tool>
    <Tool does={:show_help}><Icon name={icons.info}/></Tool>
  </div>
  <tooltips.Tooltips/>
  match dialogs.showing {
    some(:help) => <Help on.close={game.close_dialog()}>
      <shortcuts.Sheet commands={commands}/>
    </Help>
    some(:night_list) => <NightList on.close={game.close_dialog()}/>
    some(:card(outcome)) => <DawnCard
      outcome={outcome}
      on.all_nights={perform(:nights, stamps.now())}
    />
    none => {}
  }
}

view Tool(does: Action, children: view(), ...button) {
  <button
    class="ghost icon"
    aria-label={does.label}
    data-tip={does.label}
    data-tip-keys={does.keys.upper_ascii()}
    on.click={perform(does, time_of(event.time_stamp))}
    ...
  >
    children()
  </button>
}
