// The rounds of a save. A round takes both aids from one Pair to the next, with a write to each.
// Either write may be lost, so every mix of the two Pairs has to be safe.
must only panic explicitly

import ./aid { Agreement, Aid, Version }
import ./settings { Request, Settings, Side }

pub data Pair { left: Aid, right: Aid } where left.side is :left and right.side is :right

pub fn Pair.new(settings: Settings) -> Pair {
  claim result.is_agreed()

  current = Version { agreed: Agreement { number: 1, settings } }
  Pair { left: Aid { side: :left, current }, right: Aid { side: :right, current } }
}

pub fn Pair.aid(self, side: Side) -> Aid {
  if side is :left { @left } else { @right }
}

pub fn Pair.is_settled(self) -> Bool { @left.staged is none and @right.staged is none }

pub fn Pair.is_agreed(self) -> Bool {
  @is_settled() and @left.current.agreed == @right.current.agreed
}

// The aid, if any, whose doubt can't be settled because its partner is too old a copy.
pub fn Pair.unwitnessed(self) -> Aid? {
  if @left.has_outlived(@right) { return @left }
  if @right.has_outlived(@left) { @right } else { none }
}

// The first round of a save.
pub fn Pair.staging(self, settings: Settings) -> Pair {
  claim if @is_settled() { can_be_cut(self, result) }
  claim result.settled().is_agreed() and result.settled().left.current.agreed.settings == settings

  latest = max(@left.current.agreed.number, @right.current.agreed.number)
  number = latest.checked_add(1) else panic("no pair is changed 2^63 times")
  next = Agreement { number, settings }
  Pair { left: @left.staging(next), right: @right.staging(next) }
}

// The second round of a save, and the first of a recovery.
pub fn Pair.settled(self) -> Pair {
  claim can_be_cut(self, result)
  claim result.is_settled()
  claim if are_in_step(@left, @right) { result.is_agreed() }

  Pair { left: @left.settled(@right), right: @right.settled(@left) }
}

// The states that saves can leave two aids in, however they're interrupted. Only something outside
// this program, such as a folder restored from a backup, puts them out of step.
pub spec fn are_in_step(one: Aid, other: Aid) -> Bool {
  match (one.staged_change(), other.staged_change()) {
    (none, none) => one.current.agreed == other.current.agreed
    (some(next), none) => other.current.agreed == one.current.agreed or other.current.agreed == next
    (none, some(next)) => one.current.agreed == other.current.agreed or one.current.agreed == next
    (some(next), some(others_next)) =>
      one.current.agreed == other.current.agreed and next == others_next
  }
}

// The aids stay in step if the round from `before` to `after` reaches either one of them, or both.
pub spec fn can_be_cut(before: Pair, after: Pair) -> Bool {
  not are_in_step(before.left, before.right)
    or (are_in_step(after.left, before.right)
      and are_in_step(before.left, after.right)
      and are_in_step(after.left, after.right))
}

pub proof fn solo_adjustments_keep_step(one: Aid, other: Aid, request: Request) {
  require are_in_step(one, other)

  claim if one.adjusted(request) succeeds {
    are_in_step(one.adjusted(request), other) and are_in_step(other, one.adjusted(request))
  }
}

// Rebuilding an aid from its partner loses no change that it had committed.
pub proof fn a_rebuilt_aid_is_in_step(survivor: Aid, lost: Aid) {
  require are_in_step(survivor, lost)

  claim are_in_step(survivor.settled_quietly(), survivor.settled_quietly().partner_copy())
  claim survivor.settled_quietly().partner_copy().current.agreed.number
    >= lost.current.agreed.number
}

// The harm that the rounds are there to prevent, for two aids that can't hear each other.
pub proof fn ears_never_run_different_programs(left: Aid, right: Aid) {
  require are_in_step(left, right)

  claim if left.running().mode is :paired(one) and right.running().mode is :paired(other) {
    one == other
  }
}

// An aid that runs paired settings alone is right about them: recovery comes to the same ones.
pub proof fn a_sure_aid_is_right(pair: Pair, side: Side) {
  require are_in_step(pair.left, pair.right)

  claim if pair.aid(side).running().mode is :paired(paired) {
    pair.settled().left.running().mode == :paired(paired)
      and pair.settled().right.running().mode == :paired(paired)
  }
}

// Once both aids have staged a change, no cut in the second round can lose it.
pub proof fn a_staged_change_lasts(pair: Pair, change: Agreement) {
  require pair.left.staged_change() == change and pair.right.staged_change() == change

  claim pair.settled().left.current.agreed == change
    and pair.settled().right.current.agreed == change
  claim Pair { ..pair, left: pair.settled().left }.settled() == pair.settled()
  claim Pair { ..pair, right: pair.settled().right }.settled() == pair.settled()
}
