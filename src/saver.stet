// One run's work on whichever aids are present. It holds their locks for as long as it lasts.
import uuid
import ./pair { Pair }
import ./record { Record }
import ./settings { Level, Settings, Side }
import ./slot { Places, Slot }

// `story` has a sentence for each thing that has happened in this run.
pub type Saver {
  pub readonly left: Slot,
  pub readonly right: Slot,
  pub readonly story: List<Text> = [],
}

// The ways that a request can end without being carried out.
pub type Problem =
  | wrong_side(Side)
  | strangers
  | no_aid
  | pairing_needs_both
  | already_paired
  | pairing_unfinished

pub fn Saver.open(places: Places) -> Saver {
  // The work only begins on aids that belong where they are, and together.
  claim if succeeds {
    (if result.left.record() is some(left) { left.aid.side is :left })
      and (if result.right.record() is some(right) { right.aid.side is :right })
      and (if result.left.record() is some(left) and result.right.record() is some(right) {
        left.pair_id == right.pair_id
      })
  }

  (left, right) = slot.open_both(places)
  if left.aid()?.side == :right { fail Problem.wrong_side(:left) }
  if right.aid()?.side == :left { fail Problem.wrong_side(:right) }
  if left.record() is some(one) and right.record() is some(other) and one.pair_id != other.pair_id {
    fail Problem.strangers
  }

  Saver { left, right }
}

pub fn Saver.slot(self, side: Side) -> read Slot {
  if side is :left { @left } else { @right }
}

pub fn Saver.check_any_aid(self) {
  if @left.aid() is none and @right.aid() is none { fail Problem.no_aid }
}

// Makes a pair of two blank aids.
pub fn Saver.fit(edit self, left_ceiling: Level, right_ceiling: Level) {
  if @left.aid() is not none or @right.aid() is not none { fail Problem.already_paired }
  if not (@left.is_vacant() and @right.is_vacant()) { fail Problem.pairing_needs_both }

  pair_id = "{uuid.v4(Random.bytes(16))}"
  fitted = Pair.new(Settings.new(left_ceiling, right_ceiling))
  is_done = @left.write(Record { pair_id, aid: fitted.left })
    and @right.write(Record { pair_id, aid: fitted.right })
  if not is_done { fail Problem.pairing_unfinished }
  @story.push("Paired the two aids.")
}
