import ../rules/samples { to_dead_end, to_porch }

test "a sign bursts if it's proved wrong, but not if it just fades" {
  is_wrong = each(true, false)
  var scents = Scents(), mark = Mark(to_porch), has_burst = false
  scents.warn(to_porch)
  for tick in 0..full_warning + 100 {
    if is_wrong and tick == 500 { scents.overrule(to_porch) }
    scents.fade()
    mark.follow(to_porch, scents)
    if mark.burst < 1 { has_burst = true }
  }

  expect has_burst == is_wrong
  expect mark.sign < faintest and mark.burst == 1
}

test "a sign that's wiped with half a second left bursts, and one that runs out beside it doesn't" {
  var scents = Scents(), wiped = Mark(to_porch), spent = Mark(to_dead_end), bursts = (false, false)
  for branch in [to_porch, to_dead_end] { scents.warn(branch) }
  for _ in 0..full_warning + 100 {
    scents.fade()
    if scents.warning(to_porch) == 30 { scents.overrule(to_porch) }
    wiped.follow(to_porch, scents)
    spent.follow(to_dead_end, scents)
    bursts = (bursts.0 or wiped.burst < 1, bursts.1 or spent.burst < 1)
  }

  expect bursts == (true, false)
}

type Deed = lay | wipe | wipe_from_behind

// Some ticks in which nothing happens, and then one in which ants do these things.
data Turn { until_ticks_left: u8?, deeds: List<Deed> }

test "whatever ants do in a tick, a burst starts just when a sign that's standing is wiped" (
  turns: [Turn; 6],
) {
  var scents = Scents(), mark = Mark(to_porch)
  for turn in turns {
    while turn.until_ticks_left is some(left) and scents.warning(to_porch) > left {
      expect_tick(edit scents, edit mark, [])
    }

    expect_tick(edit scents, edit mark, turn.deeds)
  }
}

// As in a colony, the scents fade and then the ants move.
fn expect_tick(edit scents: Scents, edit mark: Mark, deeds: [Deed]) {
  var is_wiped = false
  scents.fade()
  for deed in deeds {
    if deed != :lay and scents.is_warned(to_porch) { is_wiped = true }
    match deed {
      :lay => scents.warn(to_porch)
      :wipe => scents.overrule(to_porch)
      :wipe_from_behind => scents.overrule(to_porch.reversed())
    }
  }

  before = copy mark.burst
  mark.follow(to_porch, scents)
  expect if is_wiped { mark.burst == 0 } else { mark.burst > before or mark.burst == 1 }
}
