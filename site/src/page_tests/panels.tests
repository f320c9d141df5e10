import shading { Vec2, vec2 }
import test_tabs { BrowserTab, css, wait }
import ../hand { target_at }
import ../panels/forecast { describe }
import ../rules/outlook
import ../scene/layout { Viewport, center }
import ../test_helpers/pressing { finger, mouse, slipped_from }
import ../test_helpers/tabs { open_world, skip, twin_of, wait_for_tick, wide }

with test_tabs

test "the score shows the colony's deliveries" {
  set_time_limit(180s)
  tab = open_world()
  skip(tab, 5s)
  world = twin_of(tab)
  expect 0 < world.flow.best_streak < 60
  expect tab.texts(css("header dd")) == [
    "{world.colony.sugar.delivered}",
    "{world.flow.rate()}",
    "0:{world.flow.streak.zero_pad(2)}",
    "0:{world.flow.best_streak.zero_pad(2)}",
  ]
  points = tab.attribute(css("header polyline"), "points") else ""
  expect points.ends_with(" 120,{480 - world.flow.rate()}")
}

test "a heap's label lies under it, and says when it's behind a warning" {
  set_time_limit(180s)
  tab = open_world()
  heaps = twin_of(tab).colony.sugar.heaps
  expect tab.texts(css("li[data-access]")).map(text => Text(text.cut(' ').0))
    == heaps.map(heap => "{heap.grains}")
  for k, box in tab.bounding_boxes(css("li[data-access]")) {
    point = wide.to_window(center(heaps[k].room)).to_f64()
    expect box.x < point.x < box.x + box.width and 10.0 < box.y - point.y < 30.0
  }

  colony = twin_of(tab).colony
  hidden = colony.ways.rooms().last_where(
    room => outlook.access_to(room, colony.ways, colony.scents) == :warned
      and colony.sugar.heap_in(room) is none
  ) else panic("nothing is warned")
  mouse.drag(tab, center(heaps[0].room), center(hidden))
  expect tab.texts(css("li[data-access]"))[0].ends_with(" · behind a warning")
}

test "the forecast is of the next door, or of the one under the pointer" {
  set_time_limit(180s)
  tab = open_world()
  world = twin_of(tab)
  rooms = world.colony.sugar.heaps.map(heap => heap.room)
  outcomes = List.filled_by(8, door => describe(outlook.forecast(world.colony.maze, door, rooms)))
  expect Set.of(outcomes).size > 1
  expect tab.texts(css("#forecast")) == ["In 13 s, the lit door will {outcomes[4]}."]
  for door, barrier in world.barriers {
    mouse.move_to(tab, barrier.hinge)
    opening = if door == 4 {
      "In 13 s, the lit door will"
    } else {
      "If you pick this door, it will"
    }

    expect tab.texts(css("#forecast")) == ["{opening} {outcomes[door]}."]
  }
}

fn slip_on(tab: BrowserTab, place: Vec2) {
  finger.drag(tab, place, slipped_from(tab, place))
  finger.lift(tab)
}

test "after a finger has picked one door and then another, the forecast is of the second" {
  set_time_limit(180s)
  tab = open_world()
  world = twin_of(tab)
  rooms = world.colony.sugar.heaps.map(heap => heap.room)
  slip_on(tab, world.barriers[6].hinge)
  finger.press(tab, world.barriers[5].hinge)
  outcome = describe(outlook.forecast(world.colony.maze, 5, rooms))
  expect tab.texts(css("#forecast")) == ["In 13 s, the lit door will {outcome}."]
}

type Deed = point_at_door | point_at_button | tap_door | slip_on_door | resize

test "whichever deed follows another, the forecast is of the lit door unless the pointer is on another" {
  set_time_limit(5m)
  tab = open_world()
  tab.press("p")
  world = twin_of(tab)
  rooms = world.colony.sugar.heaps.map(heap => heap.room)
  var viewport = wide, lit = world.colony.next_door(), pointer: Vec2? = none
  for k, deed in Deed.all.flat_map(first => Deed.all.flat_map(second => [first, second])) {
    door = k % 8
    hinge = world.barriers[door].hinge
    match deed {
      :point_at_door => {
        mouse.move_to(tab, hinge)
        pointer = viewport.to_window(hinge)
      }
      :point_at_button => {
        tab.hover("Pause")
        pointer = none
      }
      :tap_door | :slip_on_door => {
        if deed == :tap_door { finger.press(tab, hinge) } else { slip_on(tab, hinge) }
        (lit, pointer) = (door, none)
      }
      :resize => {
        viewport = Viewport { size: viewport.size + vec2(60, 40) }
        tab.resize(viewport.size.x.to_int_clamped(1, 4000), viewport.size.y.to_int_clamped(1, 4000))
        wait(50ms)
      }
    }

    shown = if pointer is some(point)
        and target_at(viewport.to_world(point), world.colony) is some(:door(under)) {
      under
    } else {
      lit
    }

    opening = if shown == lit {
      "In 13 s, the lit door will"
    } else {
      "If you pick this door, it will"
    }

    outcome = describe(outlook.forecast(world.colony.maze, shown, rooms))
    expect tab.texts(css("#forecast")) == ["{opening} {outcome}."]
  }
}

// Left alone, maze 54 has a crowd of one kind, then of both, then of the other, and then none.
fn open_maze_54() -> BrowserTab {
  tab = open_world()
  for _ in 1..54 { tab.press("n") }
  tab
}

fn crowds_at(tab: BrowserTab, second: Int) -> List<Text> {
  wait_for_tick(tab, second * 60)
  tab.texts(css("#crowds b"))
}

test "the page tells of each crowd of ten or more that can't get home, for as long as it lasts" {
  set_time_limit(40m)
  tab = open_maze_54()
  expect crowds_at(tab, 55) == []
  expect crowds_at(tab, 125) == ["87 ants held up by a sign"]
  expect crowds_at(tab, 132) == ["10 ants shut in", "89 ants held up by a sign"]
  expect crowds_at(tab, 175) == ["11 ants shut in"]
  expect crowds_at(tab, 212) == []
  expect tab.is_visible("Drag sugar, pick doors, and keep up 240 grains a minute.")
}

test "in any window, both crowds are told of above the maze, and clear of the score and the forecast" {
  set_time_limit(10m)
  tab = open_maze_54()
  expect crowds_at(tab, 132).size == 2
  tab.press("p")
  for (width, height) in [(320, 640), (390, 800), (667, 375), (721, 400), (1280, 800)] {
    tab.resize(width, height)
    wait(50ms)
    viewport = Viewport { size: vec2(F32(width), F32(height)) }
    maze_top = F64(viewport.to_window(layout.maze_reach * -1).y)
    (score, boxes) = (tab.bounding_box(css("header dl")), tab.bounding_boxes(css("#crowds b")))
    expect boxes.size == 2 and tab.bounding_box(css("#forecast")).y > maze_top
    for box in boxes {
      (right, bottom) = (box.x + box.width, box.y + box.height)
      expect box.x >= 0.0 and box.y >= 0.0 and right <= F64(width) and bottom <= maze_top
      expect box.height >= 18.0 and (bottom <= score.y or right <= score.x)
    }
  }
}
