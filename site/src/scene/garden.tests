import ../rules/samples { small_maze }

test "a long streak opens every flower, and they close when deliveries stop" {
  var garden = Garden(small_maze()), flow = Flow()
  for second in 1..=150 {
    flow.record(5 * min(second, 80))
    for _ in 0..60 { garden.follow(flow) }
    if second == 20 { expect openness(garden.bloom, layout.maze_reach) == 0 }
    if second == 80 { expect openness(garden.bloom, layout.maze_reach) > 0.95 }
  }

  expect garden.flowers.size > 0 and garden.flowers.all(flower => flower.radius(garden.bloom) == 0)
}
