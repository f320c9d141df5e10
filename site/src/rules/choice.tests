import ./samples { fork, porch, small_maze, to_dead_end, to_fork, to_pantry, to_porch }

test "a warning rules a branch out for a worker, but not for a scout" {
  var scents = Scents()
  scents.warn(to_dead_end)
  expect options(:worker, fork, small_maze(), scents) == [to_porch, to_fork.reversed()]
  expect options(:scout, fork, small_maze(), scents).has(to_dead_end)
}

test "a worker braves a warning when the only unwarned branch is shut" {
  var scents = Scents()
  warned = [to_pantry, to_porch.reversed()]
  for branch in warned { scents.warn(branch) }
  expect options(:worker, porch, small_maze(), scents) == warned
}

test "gold draws workers, and an old warning draws scouts" {
  var scents = Scents()
  scents.warn(to_dead_end)
  for _ in 0..full_warning / 2 { scents.fade() }
  scents.invite(to_porch)
  expect appeal(:worker, to_porch, scents) > 3.0 * appeal(:worker, to_fork, scents)
  expect appeal(:scout, to_dead_end, scents) > 3.0 * appeal(:scout, to_fork, scents)
  expect appeal(:scout, to_porch, scents) < appeal(:scout, to_fork, scents)
}

test "a branch that weighs nothing is picked only as a last resort" (seed: u32) {
  var rng = random.new(seed)
  expect pick([to_porch, to_dead_end], [0.0, 0.1], edit rng) == to_dead_end
  expect pick([to_porch], [0.0], edit rng) == to_porch
}
