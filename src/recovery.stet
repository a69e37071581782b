// What every run does first: repair an aid, end any doubt, and merge what was done apart.
part of saver

// Every run begins with this. An aid that fails on the way is left out from then on.
pub fn Saver.recover(edit self) {
  // If both aids are still present, they run the same paired settings, and neither is in doubt.
  claim if @pair() is some(both) {
    both.is_agreed()
      and both.left.running().mode is :paired(_)
      and both.left.running().mode == both.right.running().mode
  }

  // They hold the same four programs, too.
  claim if @pair() is some(both) { both.left.own_settings() == both.right.own_settings() }

  claim if is_in_step(old self) { is_in_step(self) }

  // It raises no ceiling, and makes no ear louder unasked. With nobody to reunite, it does nothing.
  claim if to_reunite(old self) is some(found) {
    spares_ears(self, found)
  } else {
    identical(self, old self)
  }

  // Neither merging nor rebuilding raises a ceiling above what had been committed.
  claim if (old self).pair() is some(both) and both.is_agreed() {
    keeps_ceilings_under(self, both.left.current.agreed.settings)
  }

  claim if sole_aid(old self) is some(survivor) {
    keeps_ceilings_under(self, survivor.current.agreed.settings)
  }

  // A cut changes nothing about the outcome, so no adjustment is lost and no step counts twice.
  claim if to_reunite(old self) is some(found) { leads_to(self, merge.outcome(found)) }
  claim is_recovered(self)

  // An aid is only left out if a write to it failed.
  claim if to_reunite(old self) is not none { is_whole_unless_cut(self) }

  @repair()
  if @pair() is some(found) { @reunite(found) }
}

fn Saver.reunite(edit self, found: Pair) {
  proved require @pair() == found and found.unwitnessed() is none
  claim is_recovered(self)
  claim if are_in_step(found.left, found.right) { is_in_step(self) }
  claim spares_ears(self, found)
  claim if found.is_agreed() {
    keeps_ceilings_under(self, found.left.current.agreed.settings)
  }

  claim leads_to(self, merge.outcome(found))
  claim is_whole_unless_cut(self)

  @settle(found)
  apart = @pair() else return
  if merge.is_needed(apart) { @save_merge(apart) }
}

// Ends a save that was cut off. Each aid that's still here is told, even if the other has gone.
fn Saver.settle(edit self, before: Pair) {
  proved require @pair() == before
  claim if are_in_step(before.left, before.right) { is_in_step(self) }
  claim is_left_with(self, before.settled())
  claim is_between(self, before, before.settled())
  claim is_whole_unless_cut(self)

  @settle_one(before, :left)
  @settle_one(before, :right)
}

fn Saver.settle_one(edit self, before: Pair, side: Side) {
  unsure = before.aid(side)
  if unsure.staged is none { return }
  lines = explain.settled(before, side, @slot(side).record()?.account)
  is_told = @update(before.settled().aid(side), lines)

  // If both aids staged the change, each history gets the same lines, but they're printed once.
  for line in if is_told { lines } else { explain.lost(unsure) } { @story.push_unique(line) }
}

fn Saver.save_merge(edit self, apart: Pair) {
  proved require @pair() == apart and apart.is_settled()
  claim is_recovered(self)
  claim if are_in_step(apart.left, apart.right) { is_in_step(self) }
  claim spares_ears(self, apart)
  claim if apart.is_agreed() {
    keeps_ceilings_under(self, apart.left.current.agreed.settings)
  }

  claim leads_to(self, merge.outcome(apart))
  claim is_whole_unless_cut(self)

  @save(apart, merge.settings(apart), explain.merged(apart)) catch _ {
    @story.push(explain.merge_put_off)
  }
}

// Makes up for an aid that's damaged, or too old a copy. Its partner holds all that's still known.
fn Saver.repair(edit self) {
  claim if is_in_step(old self) { is_in_step(self) }
  claim if to_reunite(old self) is some(found) {
    spares_ears(self, found)
      and leads_to(self, merge.outcome(found))
      and (@pair() is none or @pair() == found)
      and is_whole_unless_cut(self)
  } else {
    identical(self, old self)
  }

  claim if @pair() is some(found) { found.unwitnessed() is none }
  claim if (old self).pair() is some(both) and both.is_agreed() { identical(self, old self) }
  claim if sole_aid(old self) is some(survivor) {
    keeps_ceilings_under(self, survivor.current.agreed.settings)
  }

  if @pair()?.unwitnessed() is some(unsure) { return @settle_quietly(unsure) }
  if @damaged_stranger() is not none { return }
  survivor = @either_record() else return
  side = survivor.aid.side.other()
  if @slot(side).is_damaged() { @rebuild_partner(survivor, explain.repaired(side)) }
}

fn Saver.rebuild_partner(edit self, survivor: Record, line: Str) {
  proved require @slot(survivor.aid.side).record() == survivor
  proved require @slot(survivor.aid.side.other()) is :here(_, :blank | :damaged(_))
  claim can_resume_rebuilding(self, survivor.aid)
  claim keeps_ceilings_under(self, survivor.aid.current.agreed.settings)
  claim spares_ears(self, rebuilt(survivor.aid))
  claim is_in_step(self) and is_whole_unless_cut(self)
  claim if @pair() is some(both) { both == rebuilt(survivor.aid) }
  claim not (@left.is_damaged() and @right.aid() is not none)
    and not (@right.is_damaged() and @left.aid() is not none)

  @settle_quietly(survivor.aid)
  sure = @slot(survivor.aid.side).record() else return
  if @write(first_record(sure.pair_id, sure.aid.partner_copy(), line)) { @story.push(line) }
}

// This comes before any write to the partner, which would hide that the outcome had been lost.
fn Saver.settle_quietly(edit self, unsure: Aid) {
  proved require @slot(unsure.side).aid() == unsure
  claim identical(@slot(unsure.side.other()), (old self).slot(unsure.side.other()))
  claim {
    (own, sure) = (@slot(unsure.side), unsure.settled_quietly())
    own.aid() == sure
      or (own is :away(..)
        and own.stored() == Stored { if_lost: unsure, if_landed: sure }
        and Slot.write returned false)
  }

  if unsure.staged is none { return }
  lines = explain.settled_quietly(unsure)
  is_told = @update(unsure.settled_quietly(), lines)
  @story.extend(if is_told { lines } else { explain.lost(unsure) })
}
