import test_tabs { open_tab, wait }
import ./rules/colony { Colony }
import ./scene/layout { center }
import ./viewing { look, open_world, redraw, tall, wide }

with test_tabs

test "a browser with no GPU is told so" {
  expect open_tab("/").is_visible("This page needs a browser that has WebGPU.")
}

test "the rooms are sandy and there's moss around the maze, in a wide window or a tall one" {
  viewport = each(wide, tall)
  tab = open_world(viewport: viewport)
  colony = Colony(1)
  for door in colony.maze.doors {
    expect look(tab, layout.along(door.open, 0.8), viewport: viewport).is_sand()
  }

  expect look(tab, layout.maze_reach * 0.97, viewport: viewport).is_moss()
}
