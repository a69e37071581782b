// One run's work on whichever aids are present. It holds their locks for as long as it lasts.
import uuid
import ./aid { Aid }
import ./explain
import ./failure { Problem }
import ./merge
import ./pair { Pair, are_in_step, can_be_cut }
import ./record { Account, Record }
import ./rules {
  belong_together, can_resume_rebuilding, is_between, is_in_step, is_left_with, is_recovered,
  is_taken_back, is_whole_unless_cut, keeps_ceilings_under, keeps_step_with_blank, leads_to,
  leads_to_either, moves_once_at_most, present_aid, rebuilt, sole_aid, spares_ears, stepped,
  stepped_alone, to_reunite,
}
import ./settings { AboveCeiling, Level, Request, Settings, Side, Steps }
import ./slot { Places, Slot, Stored }

// `story` has a sentence for each thing that has happened in this run.
pub type Saver {
  pub readonly left: Slot,
  pub readonly right: Slot,
  pub readonly story: List<Text> = [],
}
  // From the first read to the last write, the aids belong where they are, and together.
  claim belong_together(@left, @right)

pub fn Saver.open(places: Places) -> Saver {
  // The work begins exactly when the aids that were read belong where they are, and together.
  claim every slot.open_both returned found { succeeds == belong_together(found.0, found.1) }
  claim if succeeds {
    any slot.open_both returned found { identical((result.left, result.right), found) }
  }

  (left, right) = slot.open_both(places)
  if left.aid()?.side == :right { fail Problem.wrong_side(:left) }
  if right.aid()?.side == :left { fail Problem.wrong_side(:right) }
  if left.record() is some(one) and right.record() is some(other) and one.pair_id != other.pair_id {
    fail Problem.strangers
  }

  Saver { left, right }
}

pub fn Saver.slot(self, side: Side) -> read Slot {
  if side is :left { @left } else { @right }
}

// The aids that have been read, and haven't failed since.
fn Saver.present(self) -> List<Side> { Side.all.filter(side => @slot(side).aid() is not none) }

// The record of whichever aid is here, or the left's if both are.
fn Saver.either_record(self) -> Record? { @left.record() else @right.record() }

pub fn Saver.either_aid(self) -> Aid? { @either_record()?.aid }

pub fn Saver.check_any_aid(self) {
  if @either_aid() is none { fail Problem.no_aid }
}

// The side of a damaged aid that shows it isn't the other's partner.
pub fn Saver.damaged_stranger(self) -> Side? {
  if @left.is_damaged_stranger_to(@right) { return :left }
  if @right.is_damaged_stranger_to(@left) { :right } else { none }
}

// Makes a pair of two blank aids. If only one is blank, because pairing was interrupted or it
// replaces an aid that was lost, it joins the other. A damaged aid that recovery hasn't rebuilt
// counts as blank.
pub fn Saver.fit(edit self, left_ceiling: Level, right_ceiling: Level) {
  claim if is_in_step(old self) { is_in_step(self) }

  // A new aid raises no ceiling above what its partner had committed, and a cut changes nothing.
  claim if sole_aid(old self) is some(survivor) {
    keeps_ceilings_under(self, survivor.current.agreed.settings)
      and leads_to(self, merge.outcome(rebuilt(survivor)))
  }

  claim if is_recovered(old self) { is_recovered(self) }
  claim if (old @left).is_out_of_use() or (old @right).is_out_of_use() { identical(self, old self) }

  if @pair() is not none { fail Problem.already_paired }
  if not (@left.can_be_paired() and @right.can_be_paired()) { fail Problem.pairing_needs_both }
  if @either_record() is some(survivor) {
    known = survivor.aid.settled_quietly().current.agreed.settings
    if (known.left.ceiling, known.right.ceiling) != (left_ceiling, right_ceiling) {
      fail Problem.other_ceilings(known.left.ceiling, known.right.ceiling)
    }

    @rebuild_partner(survivor, explain.joined(survivor.aid.side.other()))
    @recover()
    if @pair() is none { fail Problem.pairing_unfinished }
    return
  }

  pair_id = "{uuid.v4(Random.bytes(16))}"
  fitted = Pair.new(Settings.new(left_ceiling, right_ceiling))
  is_done = @write(first_record(pair_id, fitted.left, explain.paired))
    and @write(first_record(pair_id, fitted.right, explain.paired))
  if not is_done { fail Problem.pairing_unfinished }
  @story.push(explain.paired)
}

// Both aids, if both are present and can be read.
pub fn Saver.pair(self) -> Pair? { Pair { left: try @left.aid(), right: try @right.aid() } }

// Every run begins with this. An aid that fails on the way is left out from then on.
pub fn Saver.recover(edit self) {
  // If both aids are still present, they run the same paired settings, and neither is in doubt.
  claim if @pair() is some(both) {
    both.is_agreed()
      and both.left.running().mode is :paired(_)
      and both.left.running().mode == both.right.running().mode
  }

  // They hold the same four programs, too.
  claim if @pair() is some(both) { both.left.own_settings() == both.right.own_settings() }

  claim if is_in_step(old self) { is_in_step(self) }

  // It raises no ceiling, and makes no ear louder unasked. With nobody to reunite, it does nothing.
  claim if to_reunite(old self) is some(found) {
    spares_ears(self, found)
  } else {
    identical(self, old self)
  }

  // Neither merging nor rebuilding raises a ceiling above what had been committed.
  claim if (old self).pair() is some(both) and both.is_agreed() {
    keeps_ceilings_under(self, both.left.current.agreed.settings)
  }

  claim if sole_aid(old self) is some(survivor) {
    keeps_ceilings_under(self, survivor.current.agreed.settings)
  }

  // A cut changes nothing about the outcome, so no adjustment is lost and no step counts twice.
  claim if to_reunite(old self) is some(found) { leads_to(self, merge.outcome(found)) }
  claim is_recovered(self)

  // An aid is only left out if a write to it failed.
  claim if to_reunite(old self) is not none { is_whole_unless_cut(self) }

  @repair()
  if @pair() is some(found) { @reunite(found) }
}

fn Saver.reunite(edit self, found: Pair) {
  proved require @pair() == found and found.unwitnessed() is none
  claim is_recovered(self)
  claim if are_in_step(found.left, found.right) { is_in_step(self) }
  claim spares_ears(self, found)
  claim if found.is_agreed() {
    keeps_ceilings_under(self, found.left.current.agreed.settings)
  }

  claim leads_to(self, merge.outcome(found))
  claim is_whole_unless_cut(self)

  left_lines = explain.settled(found, :left, @left.record()?.account)
  right_lines = explain.settled(found, :right, @right.record()?.account)
  @settle(found, left_lines, right_lines)
  @story.extend(explain.recovery(found, @present(), left_lines, right_lines))
  apart = @pair() else return
  if merge.is_needed(apart) { @save_merge(apart) }
}

fn Saver.save_merge(edit self, apart: Pair) {
  proved require @pair() == apart and apart.is_settled()
  claim is_recovered(self)
  claim if are_in_step(apart.left, apart.right) { is_in_step(self) }
  claim spares_ears(self, apart)
  claim if apart.is_agreed() {
    keeps_ceilings_under(self, apart.left.current.agreed.settings)
  }

  claim leads_to(self, merge.outcome(apart))
  claim is_whole_unless_cut(self)

  @save(apart, merge.settings(apart)) catch _ { @story.push(explain.merge_put_off) }
}

// Makes up for an aid that's damaged, or too old a copy. Its partner holds all that's still known.
fn Saver.repair(edit self) {
  claim if is_in_step(old self) { is_in_step(self) }
  claim if to_reunite(old self) is some(found) {
    spares_ears(self, found)
      and leads_to(self, merge.outcome(found))
      and (@pair() is none or @pair() == found)
      and is_whole_unless_cut(self)
  } else {
    identical(self, old self)
  }

  claim if @pair() is some(found) { found.unwitnessed() is none }
  claim if (old self).pair() is some(both) and both.is_agreed() { identical(self, old self) }
  claim if sole_aid(old self) is some(survivor) {
    keeps_ceilings_under(self, survivor.current.agreed.settings)
  }

  if @pair()?.unwitnessed() is some(unsure) { return @settle_quietly(unsure) }
  if @damaged_stranger() is not none { return }
  survivor = @either_record() else return
  side = survivor.aid.side.other()
  if @slot(side).is_damaged() { @rebuild_partner(survivor, explain.repaired(side)) }
}

fn Saver.rebuild_partner(edit self, survivor: Record, line: Str) {
  proved require @slot(survivor.aid.side).record() == survivor
  proved require @slot(survivor.aid.side.other()) is :here(_, :blank | :damaged(_))
  claim can_resume_rebuilding(self, survivor.aid)
  claim keeps_ceilings_under(self, survivor.aid.current.agreed.settings)
  claim spares_ears(self, rebuilt(survivor.aid))
  claim is_in_step(self) and is_whole_unless_cut(self)
  claim if @pair() is some(both) { both == rebuilt(survivor.aid) }
  claim not (@left.is_damaged() and @right.aid() is not none)
    and not (@right.is_damaged() and @left.aid() is not none)

  @settle_quietly(survivor.aid)
  sure = @slot(survivor.aid.side).record() else return
  if @write(first_record(sure.pair_id, sure.aid.partner_copy(), line)) { @story.push(line) }
}

// This comes before any write to the partner, which would hide that the outcome had been lost.
fn Saver.settle_quietly(edit self, unsure: Aid) {
  proved require @slot(unsure.side).aid() == unsure
  claim identical(@slot(unsure.side.other()), (old self).slot(unsure.side.other()))
  claim {
    (own, sure) = (@slot(unsure.side), unsure.settled_quietly())
    own.aid() == sure
      or (own is :away(..)
        and own.stored() == Stored { if_lost: unsure, if_landed: sure }
        and Slot.write returned false)
  }

  if unsure.staged is none { return }
  lines = explain.settled_quietly(unsure)
  is_told = @update(unsure.settled_quietly(), lines)
  @story.extend(if is_told { lines } else { explain.lost(unsure) })
}

pub fn Saver.apply(edit self, request: Request) {
  proved require is_recovered(self)
  claim is_recovered(self)

  // With both aids, a change that's reported as saved is what the next recovery comes to, and one
  // that's refused or reported as not saved isn't.
  claim if (old self).pair() is some(both) and request is :set(_) | :reset {
    was = both.left.current.agreed.settings
    if was.changed(request) returns wanted {
      if succeeds {
        leads_to(self, wanted)
      } else if fails Problem.not_saved {
        leads_to(self, was)
      } else {
        fails Problem.maybe_saved and leads_to_either(self, was, wanted)
      }
    } else {
      fails AboveCeiling and identical(self, old self)
    }
  }

  // So is a volume button's, or else the move of one aid alone, which the other will follow.
  claim if (old self).pair() is some(both) and request is :step(steps) {
    was = both.left.current.agreed.settings
    wanted = stepped(was, steps)
    (by_left, by_right) = (stepped_alone(was, :left, steps), stepped_alone(was, :right, steps))
    if succeeds {
      leads_to(self, wanted)
        or (@right.aid() is none and leads_to(self, by_left))
        or (@left.aid() is none and leads_to(self, by_right))
    } else {
      fails Problem.maybe_saved
        and (leads_to_either(self, was, wanted)
          or leads_to_either(self, was, by_left)
          or leads_to_either(self, was, by_right))
    }
  }

  // One that has nothing to change, as a second reset hasn't, writes nothing.
  claim if (old self).pair() is some(both) {
    was = both.left.current.agreed.settings
    if was.changed(request) returns wanted and wanted == was {
      succeeds and identical((@left, @right), (old @left, old @right))
    }
  }

  // A request that's within the ceilings is carried out, unless a write fails.
  claim if (old self).pair() is not none {
    succeeds or fails AboveCeiling or Slot.write returned false
  }

  // A volume button moves each aid that's still here, and no ear twice. It fails only if none is.
  claim if (old self).pair() is some(both) and request is :step(steps) {
    was = both.left.current.agreed.settings
    moves_once_at_most(self, was, steps)
      and (if @left.aid() is some(now) { now.running().ear == was.left.stepped(steps) })
      and (if @right.aid() is some(now) { now.running().ear == was.right.stepped(steps) })
      and (succeeds or (@left.aid() is none and @right.aid() is none))
  }

  claim if is_in_step(old self) { is_in_step(self) }

  // An empty folder stays empty, and its partner keeps what it had agreed.
  claim keeps_step_with_blank(old self, self)

  // With one aid, an adjustment that's reported as made is stored, and one that's refused isn't.
  claim if (old self).pair() is none and present_aid(old self) is some(was) {
    if was.adjusted(request) returns wanted {
      if succeeds {
        @slot(was.side).aid() == wanted
      } else {
        fails Problem.maybe_saved
          and @slot(was.side).stored() == Stored { if_lost: was, if_landed: wanted }
          and Slot.write returned false
      }
    } else {
      fails and not (fails Problem) and identical(self, old self)
    }
  }

  both = @pair() else return @apply_alone(request)
  if not both.is_settled() { panic("recovery comes before a request") }
  before = both.left.current.agreed.settings
  after = before.changed(request)
  if after == before { return @story.push(explain.unchanged) }
  @save(both, after) catch :not_saved {
    :step(steps) = request else fail Problem.not_saved
    @step_alone(steps, proof_only(before))
  }
}

// This takes the place of a change from `was` that can't commit now. So the lost aid will only
// follow the steps, even if it had staged that change.
fn Saver.step_alone(edit self, steps: Steps, was: ProofOnly<Settings>) {
  proved require is_taken_back(self, was, steps)
  claim @pair() is none and (if is_in_step(old self) { is_in_step(self) })
  claim moves_once_at_most(self, was, steps)
  claim {
    side: Side = if (old @left).aid() is none { :right } else { :left }
    @slot(side.other()).aid() is none
      and if succeeds {
        leads_to(self, stepped_alone(was, side, steps))
          and @slot(side).aid() is some(now)
          and now.running().ear == was.ear(side).stepped(steps)
      } else {
        fails Problem.maybe_saved
          and @slot(side).aid() is none
          and leads_to_either(self, was, stepped_alone(was, side, steps))
      }
  }

  @apply_alone(:step(steps))
}

fn Saver.apply_alone(edit self, request: Request) {
  proved require @pair() is none
  claim @pair() is none
  claim if present_aid(old self) is some(was) and was.adjusted(request) returns wanted {
    own = @slot(was.side)
    identical(@slot(was.side.other()), (old self).slot(was.side.other()))
      and own.stored() == Stored { if_lost: if succeeds { wanted } else { was }, if_landed: wanted }
      and (if succeeds {
        own.aid() == wanted
      } else {
        own.aid() is none and fails Problem.maybe_saved
      })
  }

  claim if is_in_step(old self) { is_in_step(self) }

  before = @either_aid() else fail Problem.no_aid
  after = before.adjusted(request)
  undone = explain.left_undone(before, request)
  if after == before { return @story.push(undone else explain.unchanged) }
  line = explain.adjusted(before, after)
  if not @update(after, [line]) { fail Problem.maybe_saved }
  @story.push(line)
  if undone is some(why) { @story.push(why) }
}

// The change is certain from the moment that `stage` returns, even if both aids then vanish.
fn Saver.save(edit self, before: Pair, next: Settings) {
  proved require @pair() == before and before.is_settled()
  proved require before.is_agreed() or next == merge.settings(before)
  claim if are_in_step(before.left, before.right) { is_in_step(self) }
  claim is_whole_unless_cut(self) and (succeeds or Slot.write returned false)
  claim if succeeds { is_left_with(self, before.staging(next).settled()) } else { @pair() is none }
  claim if fails :not_saved { @left.aid() == before.left or @right.aid() == before.right }
  claim if fails :maybe_saved { @left.aid() is none and @right.aid() is none }
  claim if succeeds {
    is_between(self, before.staging(next), before.staging(next).settled())
  } else {
    is_between(self, before, before.staging(next))
  }

  claim if succeeds {
    leads_to(self, next)
  } else if fails :not_saved {
    leads_to(self, merge.outcome(before))
  } else {
    fails :maybe_saved and leads_to_either(self, merge.outcome(before), next)
  }

  staged = before.staging(next)
  proof merge.a_half_staged_save_changes_nothing(before, staged.left.latest())
  account = explain.account(before, staged.left.latest())
  @stage(before, staged, account)
  lines = explain.saved(account)
  @story.extend(lines)
  @settle(staged, lines, lines)
}

fn Saver.stage(edit self, before: Pair, staged: Pair, account: Account) {
  proved require @pair() == before and can_be_cut(before, staged)
  claim if succeeds { @pair() == staged } else { @pair() is none }
  claim is_between(self, before, staged)
  claim succeeds or Slot.write returned false
  claim if fails :not_saved { @left.aid() == before.left or @right.aid() == before.right }
  claim if fails :maybe_saved { @left.aid() is none and @right.aid() is none }

  claim succeeds or fails :not_saved or fails :maybe_saved
  claim if are_in_step(before.left, before.right) { is_in_step(self) }

  if not @update(staged.left, account: account) { fail Problem.not_saved }
  if @update(staged.right, account: account) { return }

  // The right aid may have staged the change as it left, but it can't commit alone. So taking the
  // change back from the left aid decides the outcome, and spares that aid its standalone program.
  fail if @update(before.left) { Problem.not_saved } else { Problem.maybe_saved }
}

// The outcome is already decided, so each aid that's still here is told, even if the other has
// gone.
fn Saver.settle(edit self, before: Pair, left_lines: [Text], right_lines: [Text]) {
  proved require @pair() == before
  claim if are_in_step(before.left, before.right) { is_in_step(self) }
  claim is_left_with(self, before.settled())
  claim is_between(self, before, before.settled())
  claim is_whole_unless_cut(self)

  after = before.settled()
  if after.left != before.left { _ = @update(after.left, left_lines) }
  if after.right != before.right { _ = @update(after.right, right_lines) }
}

fn Saver.update(edit self, next: Aid, lines: [Text] = [], account: Account? = none) -> Bool {
  claim @slot(next.side).aid() == if result { some(next) } else { none }
  claim if (old self).slot(next.side).aid() is some(held) {
    @slot(next.side).stored()
      == Stored { if_lost: if result { next } else { held }, if_landed: next }
  } else {
    identical(self, old self)
  }

  claim identical(@slot(next.side.other()), (old self).slot(next.side.other()))
  claim if (old self).slot(next.side).aid() is not none { result or Slot.write returned false }

  held = @slot(next.side).record() else return false
  @write(held.updated(next, lines, Clock.now(), account))
}

// Every write goes through here, to the side that its record names.
fn Saver.write(edit self, next: Record) -> Bool {
  proved require @slot(next.aid.side).may_take(next)
  proved require if @slot(next.aid.side.other()).record() is some(partner) {
    partner.pair_id == next.pair_id
  }

  claim identical(@slot(next.aid.side.other()), (old self).slot(next.aid.side.other()))
  claim @slot(next.aid.side).record() == if result { some(next) } else { none }
  claim if (old self).slot(next.aid.side) is :here(..) {
    held = (old self).slot(next.aid.side).aid()
    @slot(next.aid.side).stored()
        == Stored { if_lost: if result { next.aid } else { held }, if_landed: next.aid }
      and (result or (@slot(next.aid.side) is :away(..) and Slot.write returned false))
  }

  if next.aid.side is :left { @left.write(next) } else { @right.write(next) }
}

fn first_record(pair_id: Str, first: Aid, line: Str) -> Record {
  Record { pair_id, aid: first, history: [record.Entry { at: Clock.now(), text: line }] }
}
