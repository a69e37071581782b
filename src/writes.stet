// The two rounds of a save, and the one way that a record gets to an aid.
part of saver

// The change is certain from the moment that `stage` returns, even if both aids then vanish.
// `reasons` say why it's made, if the wearer didn't ask for it.
fn Saver.save(edit self, before: Pair, next: Settings, reasons: [Text]) {
  proved require @pair() == before and before.is_settled()
  proved require before.is_agreed() or next == merge.settings(before)
  claim if are_in_step(before.left, before.right) { is_in_step(self) }
  claim is_recovered(self)
  claim is_whole_unless_cut(self) and (succeeds or Slot.write returned false)
  claim if succeeds { is_left_with(self, before.staging(next).settled()) } else { @pair() is none }
  claim if fails :not_saved { @left.aid() == before.left or @right.aid() == before.right }
  claim if fails :maybe_saved { @left.aid() is none and @right.aid() is none }
  claim if succeeds {
    is_between(self, before.staging(next), before.staging(next).settled())
  } else {
    is_between(self, before, before.staging(next))
  }

  claim if succeeds {
    leads_to(self, next)
  } else if fails :not_saved {
    leads_to(self, merge.outcome(before))
  } else {
    fails :maybe_saved and leads_to_either(self, merge.outcome(before), next)
  }

  staged = before.staging(next)
  proof merge.a_half_staged_save_changes_nothing(before, staged.left.latest())
  account = explain.account(before, staged.left.latest(), reasons)
  @stage(before, staged, account)
  lines = explain.saved(account)
  @story.extend(lines)

  // The outcome is decided, so each aid that's still here is told, even if the other has gone.
  committed = staged.settled()
  _ = @update(committed.left, lines)
  _ = @update(committed.right, lines)
}

fn Saver.stage(edit self, before: Pair, staged: Pair, account: Account) {
  proved require @pair() == before and can_be_cut(before, staged)
  claim if succeeds { @pair() == staged } else { @pair() is none }
  claim is_between(self, before, staged)
  claim succeeds or Slot.write returned false
  claim if fails :not_saved { @left.aid() == before.left or @right.aid() == before.right }
  claim if fails :maybe_saved { @left.aid() is none and @right.aid() is none }

  claim succeeds or fails :not_saved or fails :maybe_saved
  claim if are_in_step(before.left, before.right) { is_in_step(self) }

  if not @stage_on(staged.left, account) { fail Problem.not_saved }
  if @stage_on(staged.right, account) { return }

  // The right aid may have staged the change as it left, but it can't commit alone. So taking the
  // change back from the left aid decides the outcome, and spares that aid its standalone program.
  fail if @update(before.left) { Problem.not_saved } else { Problem.maybe_saved }
}

fn Saver.stage_on(edit self, staged: Aid, account: Account) -> Bool {
  held = @slot(staged.side).record() else return false
  @write(held.staging(staged, account))
}

fn Saver.update(edit self, next: Aid, lines: [Text] = []) -> Bool {
  claim @slot(next.side).aid() == if result { some(next) } else { none }
  claim if (old self).slot(next.side).aid() is some(held) {
    @slot(next.side).stored()
      == Stored { if_lost: if result { next } else { held }, if_landed: next }
  } else {
    identical(self, old self)
  }

  claim identical(@slot(next.side.other()), (old self).slot(next.side.other()))
  claim if (old self).slot(next.side).aid() is not none { result or Slot.write returned false }

  held = @slot(next.side).record() else return false
  @write(held.updated(next, lines, Clock.now()))
}

// Every write goes through here, to the side that its record names.
fn Saver.write(edit self, next: Record) -> Bool {
  proved require @slot(next.aid.side).may_take(next)
  proved require if @slot(next.aid.side.other()).record() is some(partner) {
    partner.pair_id == next.pair_id
  }

  claim identical(@slot(next.aid.side.other()), (old self).slot(next.aid.side.other()))
  claim @slot(next.aid.side).record() == if result { some(next) } else { none }
  claim if (old self).slot(next.aid.side) is :here(..) {
    held = (old self).slot(next.aid.side).aid()
    @slot(next.aid.side).stored()
        == Stored { if_lost: if result { next.aid } else { held }, if_landed: next.aid }
      and (result or (@slot(next.aid.side) is :away(..) and Slot.write returned false))
  }

  if next.aid.side is :left { @left.write(next) } else { @right.write(next) }
}

fn first_record(pair_id: Str, first: Aid, line: Str) -> Record {
  Record { pair_id, aid: first, history: [record.Entry { at: Clock.now(), text: line }] }
}
