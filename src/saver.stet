// One run's work on whichever aids are present. It holds their locks for as long as it lasts.
part pairing, recovery, requests, writes

import uuid
import ./aid { Aid }
import ./explain
import ./failure { Problem }
import ./merge
import ./pair { Pair, are_in_step, can_be_cut }
import ./record { Account, Record }
import ./rules {
  belong_together, can_resume_rebuilding, is_between, is_in_step, is_left_with, is_recovered,
  is_taken_back, is_whole_unless_cut, keeps_ceilings_under, keeps_step_with_blank, leads_to,
  leads_to_either, moves_once_at_most, present_aid, rebuilt, sole_aid, spares_ears, stepped,
  stepped_alone, to_reunite,
}
import ./settings { AboveCeiling, Level, Request, Settings, Side, Steps }
import ./slot { Places, Slot, Stored }

// `story` has a sentence for each thing that has happened in this run.
pub type Saver {
  pub readonly left: Slot,
  pub readonly right: Slot,
  pub readonly story: List<Text> = [],
}
  // From the first read to the last write, the aids belong where they are, and together.
  claim belong_together(@left, @right)

pub fn Saver.open(places: Places) -> Saver {
  // The work begins exactly when the aids that were read belong where they are, and together.
  claim every slot.open_both returned found { succeeds == belong_together(found.0, found.1) }
  claim if succeeds {
    any slot.open_both returned found { identical((result.left, result.right), found) }
  }

  (left, right) = slot.open_both(places)
  if left.aid()?.side == :right { fail Problem.wrong_side(:left) }
  if right.aid()?.side == :left { fail Problem.wrong_side(:right) }
  if left.record() is some(one) and right.record() is some(other) and one.pair_id != other.pair_id {
    fail Problem.strangers
  }

  Saver { left, right }
}

pub fn Saver.slot(self, side: Side) -> read Slot {
  if side is :left { @left } else { @right }
}

// Both aids, if both are present and can be read.
pub fn Saver.pair(self) -> Pair? { Pair { left: try @left.aid(), right: try @right.aid() } }

// The record of whichever aid is here, or the left's if both are.
fn Saver.either_record(self) -> Record? { @left.record() else @right.record() }

pub fn Saver.either_aid(self) -> Aid? { @either_record()?.aid }

pub fn Saver.check_any_aid(self) {
  if @either_aid() is none { fail Problem.no_aid }
}

// The side of a damaged aid that shows it isn't the other's partner.
pub fn Saver.damaged_stranger(self) -> Side? {
  if @left.is_damaged_stranger_to(@right) { return :left }
  if @right.is_damaged_stranger_to(@left) { :right } else { none }
}
