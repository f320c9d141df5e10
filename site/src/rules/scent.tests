import ./samples { to_dead_end, to_porch }

fn fade_for(edit scents: Scents, seconds: Int) {
  for _ in 0..seconds * ticks_per_second { scents.fade() }
}

test "a warning lasts far longer than an invitation" {
  var scents = Scents()
  scents.warn(to_dead_end)
  scents.invite(to_porch)
  fade_for(edit scents, 11)
  expect scents.invitation(to_porch) > 0
  fade_for(edit scents, 1)
  expect scents.invitation(to_porch) == 0
  fade_for(edit scents, 87)
  expect scents.is_warned(to_dead_end)
  fade_for(edit scents, 1)
  expect not scents.is_warned(to_dead_end)
}

test "invitations build up toward full strength" {
  var scents = Scents()
  for _ in 0..2 { scents.invite(to_porch) }
  expect scents.invitation(to_porch) == 20 * ticks_per_second
  for _ in 0..100 { scents.invite(to_porch) }
  expect full_invitation - 3 < scents.invitation(to_porch) <= full_invitation
}

test "bursting a passage takes the warnings from that one alone" {
  var scents = Scents()
  warned = [to_porch, to_porch.reversed(), to_dead_end]
  for branch in warned { scents.warn(branch) }
  scents.burst_passage(to_porch)
  expect warned.filter(branch => scents.is_warned(branch)) == [to_dead_end]
}

test "each standing sign that's burst is listed, for that tick alone" {
  var scents = Scents()
  for branch in [to_porch, to_porch.reversed()] { scents.warn(branch) }
  for branch in [to_porch, to_porch, to_dead_end] { scents.burst_passage(branch) }
  expect scents.bursts == [to_porch, to_porch.reversed()]
  scents.warn(to_porch)
  scents.burst_passage(to_porch)
  expect scents.bursts.size == 3
  scents.fade()
  expect scents.bursts == []
}

test "a sign that runs out is no burst, even if a scout comes by in that tick" {
  var scents = Scents()
  scents.warn(to_porch)
  fade_for(edit scents, 100)
  scents.burst_passage(to_porch)
  expect scents.bursts == []
}
