import ../rules/hex { nest }

expect nest.branches().all(branch => (heading(branch).length() - 1).abs() < 0.001)

test "the maze fits between the bars, and a point in the window leads back to its place" {
  viewport = Viewport {
    size: each(vec2(1280, 720), vec2(390, 800), vec2(800, 800), vec2(3000, 500)),
  }

  corner = viewport.to_window(maze_reach)
  expect corner.x <= viewport.size.x + 0.01 and corner.y <= viewport.size.y - bar_height + 0.01
  expect (viewport.to_world(corner) - maze_reach).length() < 0.001
}

test "the maze stands on end in a tall window" {
  expect Viewport { size: vec2(390, 800) }.to_window(vec2(7, 0)).y > 700
}
