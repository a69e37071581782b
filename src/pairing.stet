// How two aids become a pair.
part of saver

// Makes a pair of two blank aids. If only one is blank, because pairing was interrupted or it
// replaces an aid that was lost, it joins the other. A damaged aid that recovery hasn't rebuilt
// counts as blank.
pub fn Saver.fit(edit self, left_ceiling: Level, right_ceiling: Level) {
  claim if is_in_step(old self) { is_in_step(self) }

  // A new aid raises no ceiling above what its partner had committed, and a cut changes nothing.
  claim if sole_aid(old self) is some(survivor) {
    keeps_ceilings_under(self, survivor.current.agreed.settings)
      and leads_to(self, merge.outcome(rebuilt(survivor)))
  }

  claim if is_recovered(old self) { is_recovered(self) }
  claim if (old @left).is_out_of_use() or (old @right).is_out_of_use() { identical(self, old self) }

  if @pair() is not none { fail Problem.already_paired }
  if not (@left.can_be_paired() and @right.can_be_paired()) { fail Problem.pairing_needs_both }
  if @either_record() is some(survivor) {
    known = survivor.aid.settled_quietly().current.agreed.settings
    if (known.left.ceiling, known.right.ceiling) != (left_ceiling, right_ceiling) {
      fail Problem.other_ceilings(known.left.ceiling, known.right.ceiling)
    }

    @rebuild_partner(survivor, explain.joined(survivor.aid.side.other()))
    @recover()
    if @pair() is none { fail Problem.pairing_unfinished }
    return
  }

  pair_id = "{uuid.v4(Random.bytes(16))}"
  fitted = Pair.new(Settings.new(left_ceiling, right_ceiling))
  is_done = @write(first_record(pair_id, fitted.left, explain.paired))
    and @write(first_record(pair_id, fitted.right, explain.paired))
  if not is_done { fail Problem.pairing_unfinished }
  @story.push(explain.paired)
}
