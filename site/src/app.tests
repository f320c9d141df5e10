import test_tabs { open_tab, wait }
import ./rules/colony { Colony }
import ./world { World }
import ./scene/bodies { Body }
import ./scene/layout { center }
import ./viewing { look, open_world, redraw, tall, twin_of, wide }

with test_tabs

test "a browser with no GPU is told so" {
  expect open_tab("/").is_visible("This page needs a browser that has WebGPU.")
}

test "the rooms are sandy and there's moss around the maze, in a wide window or a tall one" {
  viewport = each(wide, tall)
  tab = open_world(viewport: viewport)
  colony = Colony(1)
  for door in colony.maze.doors {
    expect look(tab, layout.along(door.open, 0.8), viewport: viewport).is_sand()
  }

  expect look(tab, layout.maze_reach * 0.97, viewport: viewport).is_moss()
}

// The last ant of each kind that has no other near enough to cover it.
fn lone_body(world: World, is_wanted: fn(Body) -> Bool) -> Body {
  world.bodies.last_where(
    body => is_wanted(body)
      and body.at.length() > 1
      and world.bodies.count(other => (other.at - body.at).length() < 0.4) == 1
  ) else panic("no such ant is on its own")
}

test "workers are rust red, scouts are cyan, and a grain shows in the jaws that hold one" {
  tab = open_world()
  world = twin_of(tab)
  scout = lone_body(world, body => body.is_scout)
  laden = lone_body(world, body => not body.is_scout and body.has_grain)
  empty = lone_body(world, body => not body.is_scout and not body.has_grain)
  expect look(tab, scout.at - scout.forward * 0.1).is_cyan()
  expect look(tab, empty.at - empty.forward * 0.08).is_rust()
  expect look(tab, laden.at + laden.forward * 0.155).is_white()
  expect not look(tab, empty.at + empty.forward * 0.155).is_white()
}
