// The two scents that ants leave on a branch: a golden invitation, and a violet warning.
import ./hex { Branch }

pub const ticks_per_second = 60

// A scent's strength is the number of ticks that it has left.
pub const full_warning = 100 * ticks_per_second
pub const full_invitation = 36 * ticks_per_second

// Two maps give the tick at which each mark will have faded away. `bursts` has a branch for each
// sign that a scout has burst in this tick.
pub type Scents {
  invited_until: Map<Branch, Int> = Map(),
  warned_until: Map<Branch, Int> = Map(),
  pub readonly bursts: List<Branch> = [],
  now: Size = 0,
}
  claim every _, until in @warned_until { 0 <= until <= @now + full_warning }
  claim every _, until in @invited_until { 0 <= until <= @now + full_invitation }

pub fn Scents.new() -> Scents { Scents {} }

pub fn Scents.invitation(self, branch: Branch) -> Int {
  max((@invited_until.get(branch) else 0) - @now, 0)
}

pub fn Scents.warning(self, branch: Branch) -> Int {
  max((@warned_until.get(branch) else 0) - @now, 0)
}

// However faint a warning is, it counts until it's gone.
pub fn Scents.is_warned(self, branch: Branch) -> Bool { @warning(branch) > 0 }

pub fn Scents.fade(edit self) {
  claim every branch: Branch { @warning(branch) == max((old self).warning(branch) - 1, 0) }
  claim @bursts.is_empty()

  @now += 1
  @bursts.clear()
}

// A warning covers any invitation that was there.
pub fn Scents.warn(edit self, branch: Branch) {
  claim @warning(branch) == full_warning and @invitation(branch) == 0
  claim every other: Branch {
    other == branch or @warning(other) == (old self).warning(other)
  }

  @warned_until[branch] = @now + full_warning
  @invited_until[branch] = @now
}

// Each invitation goes a third of the way to full strength, so a busy road is the brightest.
pub fn Scents.invite(edit self, branch: Branch) {
  claim @invitation(branch) > 0
  claim every other: Branch { @warning(other) == (old self).warning(other) }

  strength = @invitation(branch)
  @invited_until[branch] = @now + strength + (full_invitation - strength) / 3
}

// Bursts any sign that stands at either end of a passage.
pub fn Scents.burst_passage(edit self, branch: Branch) {
  claim every other: Branch {
    is_in_passage = other == branch or other == branch.reversed()
    @warning(other) == (if is_in_passage { 0 } else { (old self).warning(other) })
  }

  @burst(branch)
  @burst(branch.reversed())
}

fn Scents.burst(edit self, branch: Branch) {
  if @is_warned(branch) { @bursts.push(branch) }
  @warned_until[branch] = @now
}
