import ../rules/samples { to_porch }

test "a sign bursts if it's proved wrong, but not if it just fades" {
  is_wrong = each(true, false)
  var scents = Scents(), mark = Mark(to_porch), has_burst = false
  scents.warn(to_porch)
  for tick in 0..full_warning + 100 {
    if is_wrong and tick == 500 { scents.overrule(to_porch) }
    scents.fade()
    mark.follow(to_porch, scents)
    if mark.burst < 1 { has_burst = true }
  }

  expect has_burst == is_wrong
  expect mark.sign < faintest and mark.burst == 1
}
