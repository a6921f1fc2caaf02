// A set of one position's steps, which are the moves that capture nothing.

// Seven flying kings need 126 of these.
pub type StepId = u8 where it < 128

// It has a bit for each step.
pub data Steps { low: u64 = 0, high: u64 = 0 }

pub fn Steps.has(self, step: StepId) -> Bool {
  if step < 64 { (@low >> step) & 1 == 1 } else { (@high >> (step - 64)) & 1 == 1 }
}

pub fn Steps.count(self) -> Int { @low.count_ones() + @high.count_ones() }

pub fn Steps.is_empty(self) -> Bool { @low == 0 and @high == 0 }

pub fn Steps.is_within(self, other: Steps) -> Bool {
  @low & ~other.low == 0 and @high & ~other.high == 0
}

pub fn Steps.add(edit self, step: StepId) {
  if step < 64 { @low |= u64(1) << step } else { @high |= u64(1) << (step - 64) }
}

pub fn Steps.remove(edit self, step: StepId) {
  claim @is_within(old self)
  claim every other: StepId { @has(other) == (other != step and (old self).has(other)) }
  claim if (old self).has(step) { @count() == (old self).count() - 1 }

  if step < 64 { @low &= ~(u64(1) << step) } else { @high &= ~(u64(1) << (step - 64)) }
}

// The same bits in a quarter of the room, if they fit.
pub fn Steps.narrowed(self) -> u32? {
  if @high == 0 { u32.of(@low) } else { none }
}

test "a set has just the steps that were added and not removed" (
  added: List<StepId>,
  removed: List<StepId>,
) {
  var steps = Steps {}
  for step in added { steps.add(step) }
  before = copy steps
  for step in removed { steps.remove(step) }
  kept = Set.of(added).difference(Set.of(removed))
  expect steps.count() == kept.size and steps.is_empty() == kept.is_empty()
  expect 128.all_below(step => steps.has(u8(step)) == kept.has(u8(step)))
  expect steps.is_within(before) and before.is_within(steps) == (before == steps)
}
