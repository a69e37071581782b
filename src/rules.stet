// The terms in which the rules of NOTES.md are claimed of a whole run. None of this is built.
//
// A run's claims hold whichever of its writes fail, and whether or not those land. That covers a
// kill or a power cut too, which leaves what a failure of one write and of every later one would.
import ./aid { Agreement, Aid, Solo, Version }
import ./device { Damage }
import ./merge
import ./pair { Pair, are_in_step }
import ./record
import ./saver { Saver }
import ./settings { Ear, Settings, Side, Steps }
import ./slot { Slot }

pub spec fn belong_together(left: Slot, right: Slot) -> Bool {
  (if left.record() is some(one) { one.aid.side is :left })
    and (if right.record() is some(other) { other.aid.side is :right })
    and (if left.record() is some(one) and right.record() is some(other) {
      one.pair_id == other.pair_id
    })
}

// Whether the two folders are in step, whatever became of the writes that failed.
pub spec fn is_in_step(saver: Saver) -> Bool {
  every left: Aid {
    every right: Aid {
      if saver.left.may_hold(left) and saver.right.may_hold(right) { are_in_step(left, right) }
    }
  }
}

// An aid whose partner was out of use from the start keeps all that the partner relies on.
pub spec fn keeps_step_with_absent(before: Saver, after: Saver) -> Bool {
  (if before.right.is_out_of_use() { keeps_agreements(before.left, after.left) })
    and (if before.left.is_out_of_use() { keeps_agreements(before.right, after.right) })
}

// The same goes if the partner's folder is empty, and that folder stays empty.
pub spec fn keeps_step_with_blank(before: Saver, after: Saver) -> Bool {
  (if before.right is :here(_, :blank) {
    after.right is :here(_, :blank) and keeps_agreements(before.left, after.left)
  })
    and (if before.left is :here(_, :blank) {
      after.left is :here(_, :blank) and keeps_agreements(before.right, after.right)
    })
}

spec fn keeps_agreements(before: Slot, after: Slot) -> Bool {
  every now: Aid {
    if before.aid() is some(was) and after.may_hold(now) {
      now.current.agreed == was.current.agreed and now.staged_change() == was.staged_change()
    }
  }
}

// Each folder holds its aid of one Pair or the other.
pub spec fn is_between(saver: Saver, from: Pair, to: Pair) -> Bool {
  every now: Aid {
    (if saver.left.may_hold(now) { now == from.left or now == to.left })
      and (if saver.right.may_hold(now) { now == from.right or now == to.right })
  }
}

// Each aid that's still present is its aid of that Pair.
pub spec fn is_left_with(saver: Saver, pair: Pair) -> Bool {
  (if saver.left.aid() is some(now) { now == pair.left })
    and (if saver.right.aid() is some(now) { now == pair.right })
}

// The aids that a recovery has to bring together: both, or one and the copy that rebuilds the
// other. A doubt that the partner can't settle has been ended.
pub spec fn to_reunite(saver: Saver) -> Pair? {
  match (saver.left.aid(), saver.right.aid()) {
    (some(left), some(right)) => without_lost_outcome(Pair { left, right })
    (some(left), none) if is_to_rebuild(saver.right, saver.left) => rebuilt(left)
    (none, some(right)) if is_to_rebuild(saver.left, saver.right) => rebuilt(right)
    else => none
  }
}

pub spec fn without_lost_outcome(pair: Pair) -> Pair {
  unsure = pair.unwitnessed() else return pair
  pair_of(unsure.settled_quietly(), pair.aid(unsure.side.other()))
}

pub spec fn rebuilt(survivor: Aid) -> Pair {
  pair_of(survivor.settled_quietly(), survivor.settled_quietly().partner_copy())
}

spec fn pair_of(one: Aid, other: Aid) -> Pair {
  if one.side is :left {
    Pair { left: one, right: other }
  } else {
    Pair { left: other, right: one }
  }
}

// Wherever the making of a partner for `survivor` has stopped, going on comes to the same settings,
// even if the other folder is still damaged or blank.
pub spec fn can_resume_rebuilding(saver: Saver, survivor: Aid) -> Bool {
  leads_to(saver, merge.outcome(rebuilt(survivor)))
    and (every now: Aid {
      if saver.slot(survivor.side).may_hold(now)
          and saver.slot(survivor.side.other()).stored().if_lost is none {
        rebuilt(now) == rebuilt(survivor)
      }
    })
}

spec fn is_to_rebuild(own: Slot, partner: Slot) -> Bool {
  own.is_damaged() and not shows_other_owner(own, partner)
}

// `own` is damaged, and what's left of it names the side that `partner` is for, or another pair.
pub spec fn shows_other_owner(own: Slot, partner: Slot) -> Bool {
  own is :here(_, :damaged(Damage { remains, .. }))
    and partner.record() is some(held)
    and (remains.side == held.aid.side
      or (remains.pair_id is some(id) and not record.is_alike(id, held.pair_id)))
}

// The aid that's present, or the left if both are.
pub spec fn present_aid(saver: Saver) -> Aid? { saver.left.aid() else saver.right.aid() }

// The aid that's left, if its partner's folder is damaged or blank.
pub spec fn sole_aid(saver: Saver) -> Aid? {
  if saver.left is :here(_, :blank | :damaged(_)) { return saver.right.aid() }
  if saver.right is :here(_, :blank | :damaged(_)) { saver.left.aid() } else { none }
}

// Whatever the folders hold, no ear runs under a ceiling above those in `limits`, or comes to one.
pub spec fn keeps_ceilings_under(saver: Saver, limits: Settings) -> Bool {
  (every now: Aid {
    if saver.left.may_hold(now) or saver.right.may_hold(now) {
      now.running().ear.ceiling <= limits.ear(now.side).ceiling
        and now.current.ceiling(:left) <= limits.left.ceiling
        and now.current.ceiling(:right) <= limits.right.ceiling
    }
  })
    and (every both: Pair {
      if saver.left.may_hold(both.left) and saver.right.may_hold(both.right) {
        merge.outcome(both).left.ceiling <= limits.left.ceiling
          and merge.outcome(both).right.ceiling <= limits.right.ceiling
      }
    })
}

// The aid with the higher change number, or the left on a tie.
pub spec fn later_aid(pair: Pair) -> Aid {
  is_right_later = pair.right.current.agreed.number > pair.left.current.agreed.number
  if is_right_later { pair.right } else { pair.left }
}

// The version that an aid has to go by. A staged one only counts if the partner had it too.
pub spec fn decided(own: Aid, partner: Aid) -> Version {
  next = own.staged else own.current
  counts = partner.current.agreed == next.agreed or partner.staged_change() == next.agreed
  version = if counts { next } else { own.current }

  // Of steps up, only those count that took the aid above that version's volume.
  given = version.agreed.settings.ear(own.side).volume
  above = max((version.solo.volume else given) - given, 0)
  Version { ..version, solo: Solo { ..version.solo, steps: min(above, version.solo.steps) } }
}

// `now` runs under the ceiling that had been decided for `own`. Nor is it louder than had been
// decided, but for steps that were made on the partner.
spec fn spares_ear(own: Aid, partner: Aid, now: Aid) -> Bool {
  version = decided(own, partner)
  agreed = version.agreed.settings.ear(own.side)
  steps = decided(partner, own).solo.steps
  ear = now.running().ear
  ear.volume <= ear.ceiling <= agreed.ceiling
    and ear.volume <= (version.solo.volume else agreed.volume) + max(steps, 0)
}

pub spec fn spares_ears(saver: Saver, found: Pair) -> Bool {
  every now: Aid {
    (if saver.left.may_hold(now) { spares_ear(found.left, found.right, now) })
      and (if saver.right.may_hold(now) { spares_ear(found.right, found.left, now) })
  }
}

// Whatever the two folders hold, the next recovery that runs to its end comes to `one` or `other`.
pub spec fn leads_to_either(saver: Saver, one: Settings, other: Settings) -> Bool {
  every both: Pair {
    if saver.left.may_hold(both.left) and saver.right.may_hold(both.right) {
      merge.outcome(both) == one or merge.outcome(both) == other
    }
  }
}

pub spec fn leads_to(saver: Saver, settings: Settings) -> Bool {
  leads_to_either(saver, settings, settings)
}

pub spec fn stepped(was: Settings, steps: Steps) -> Settings {
  Settings { ..was, left: was.left.stepped(steps), right: was.right.stepped(steps) }
}

// The aid on that side moves as far as it can, and the other follows that far.
pub spec fn stepped_alone(was: Settings, side: Side, steps: Steps) -> Settings {
  stepped(was, was.ear(side).stepped(steps).volume - was.ear(side).volume)
}

// One aid is left, at `was`. So is the one that was lost, though it may have staged those steps.
pub spec fn is_taken_back(saver: Saver, was: Settings, steps: Steps) -> Bool {
  kept = present_aid(saver) else return false
  saver.pair() is none
    and kept.staged is none
    and kept.current == Version { agreed: Agreement { ..kept.current.agreed, settings: was } }
    and (every lost: Aid {
      if saver.slot(kept.side.other()).may_hold(lost) {
        lost.current == kept.current
          and (if lost.staged is some(next) {
            next.solo == Solo {} and next.agreed.settings == stepped(was, steps)
          })
      }
    })
}

// Whatever the folders hold, each ear runs at, and comes to, no more than `steps` from where it
// was.
pub spec fn moves_once_at_most(saver: Saver, was: Settings, steps: Steps) -> Bool {
  every both: Pair {
    if saver.left.may_hold(both.left) and saver.right.may_hold(both.right) {
      is_on_the_way(was.left, steps, both.left.running().ear)
        and is_on_the_way(was.right, steps, both.right.running().ear)
        and is_on_the_way(was.left, steps, merge.outcome(both).left)
        and is_on_the_way(was.right, steps, merge.outcome(both).right)
    }
  }
}

spec fn is_on_the_way(was: Ear, steps: Steps, now: Ear) -> Bool {
  min(steps, 0) <= now.volume - was.volume <= max(steps, 0)
}

// If both aids are present, they hold one agreement, with no doubt and nothing left to merge.
pub spec fn is_recovered(saver: Saver) -> Bool {
  if saver.pair() is some(both) {
    both.is_agreed() and both.left.current.solo == Solo {} and both.right.current.solo == Solo {}
  }
}

// Both aids are still present, unless a write has failed.
pub spec fn is_whole_unless_cut(saver: Saver) -> Bool {
  saver.pair() is not none or Slot.write returned false
}
