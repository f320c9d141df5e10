import ../rules/samples { to_dead_end, to_porch }

test "a sign bursts if it's proved wrong, but not if it just fades" {
  is_wrong = each(true, false)
  var scents = Scents(), mark = Mark(to_porch), has_burst = false
  scents.warn(to_porch)
  for tick in 0..full_warning + 100 {
    scents.fade()
    if is_wrong and tick == 500 { scents.burst_passage(to_porch) }
    mark.follow(to_porch, scents)
    if mark.burst < 1 { has_burst = true }
  }

  expect has_burst == is_wrong
  expect mark.sign < faintest and mark.burst == 1
}

test "a sign with half a second left is seen to burst, and one that runs out beside it doesn't" {
  var scents = Scents(), wrong = Mark(to_porch), spent = Mark(to_dead_end), bursts = (false, false)
  for branch in [to_porch, to_dead_end] { scents.warn(branch) }
  for _ in 0..full_warning + 100 {
    scents.fade()
    if scents.warning(to_porch) == 30 { scents.burst_passage(to_porch) }
    wrong.follow(to_porch, scents)
    spent.follow(to_dead_end, scents)
    bursts = (bursts.0 or wrong.burst < 1, bursts.1 or spent.burst < 1)
  }

  expect bursts == (true, false)
}

type Deed = lay | burst | burst_from_behind

// Some ticks in which nothing happens, and then one in which ants do these things.
data Turn { until_ticks_left: u8?, deeds: List<Deed> }

test "whatever ants do in a tick, sparks start to fly just when a sign that's standing is burst" (
  turns: [Turn; 6],
) {
  var scents = Scents(), mark = Mark(to_porch)
  for turn in turns {
    while turn.until_ticks_left is some(left) and scents.warning(to_porch) > left {
      expect_tick(edit scents, edit mark, [])
    }

    expect_tick(edit scents, edit mark, turn.deeds)
  }
}

// As in a colony, the scents fade and then the ants move.
fn expect_tick(edit scents: Scents, edit mark: Mark, deeds: [Deed]) {
  var is_burst = false
  scents.fade()
  for deed in deeds {
    if deed != :lay and scents.is_warned(to_porch) { is_burst = true }
    match deed {
      :lay => scents.warn(to_porch)
      :burst => scents.burst_passage(to_porch)
      :burst_from_behind => scents.burst_passage(to_porch.reversed())
    }
  }

  before = copy mark.burst
  mark.follow(to_porch, scents)
  expect if is_burst { mark.burst == 0 } else { mark.burst > before or mark.burst == 1 }
}
