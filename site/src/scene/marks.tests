import ../rules/samples { to_dead_end, to_porch }

test "a sign bursts if it's proved wrong, but not if it just fades" {
  is_wrong = each(true, false)
  var scents = Scents(), mark = Mark(to_porch), has_burst = false
  scents.warn(to_porch)
  for tick in 0..full_warning + 100 {
    if is_wrong and tick == 500 { scents.overrule(to_porch) }
    scents.fade()
    mark.follow(to_porch, scents)
    if mark.burst < 1 { has_burst = true }
  }

  expect has_burst == is_wrong
  expect mark.sign < faintest and mark.burst == 1
}

test "a sign that's wiped with half a second left bursts, and one that runs out beside it doesn't" {
  var scents = Scents(), wiped = Mark(to_porch), spent = Mark(to_dead_end), bursts = (false, false)
  for branch in [to_porch, to_dead_end] { scents.warn(branch) }
  for _ in 0..full_warning + 100 {
    scents.fade()
    if scents.warning(to_porch) == 30 { scents.overrule(to_porch) }
    wiped.follow(to_porch, scents)
    spent.follow(to_dead_end, scents)
    bursts = (bursts.0 or wiped.burst < 1, bursts.1 or spent.burst < 1)
  }

  expect bursts == (true, false)
}
