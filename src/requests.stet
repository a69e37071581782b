// Carries out what the wearer asks for, with both aids or with one.
part of saver

pub fn Saver.apply(edit self, request: Request) {
  proved require is_recovered(self)
  claim is_recovered(self)

  // With both aids, a change that's reported as saved is what the next recovery comes to, and one
  // that's refused or reported as not saved isn't.
  claim if (old self).pair() is some(both) and request is :set(_) | :reset {
    was = both.left.current.agreed.settings
    if was.changed(request) returns wanted {
      if succeeds {
        leads_to(self, wanted)
      } else if fails Problem.not_saved {
        leads_to(self, was)
      } else {
        fails Problem.maybe_saved and leads_to_either(self, was, wanted)
      }
    } else {
      fails AboveCeiling and identical(self, old self)
    }
  }

  // So is a volume button's, or else the move of one aid alone, which the other will follow.
  claim if (old self).pair() is some(both) and request is :step(steps) {
    was = both.left.current.agreed.settings
    wanted = stepped(was, steps)
    (by_left, by_right) = (stepped_alone(was, :left, steps), stepped_alone(was, :right, steps))
    if succeeds {
      leads_to(self, wanted)
        or (@right.aid() is none and leads_to(self, by_left))
        or (@left.aid() is none and leads_to(self, by_right))
    } else {
      fails Problem.maybe_saved
        and (leads_to_either(self, was, wanted)
          or leads_to_either(self, was, by_left)
          or leads_to_either(self, was, by_right))
    }
  }

  // One that has nothing to change, as a second reset hasn't, writes nothing.
  claim if (old self).pair() is some(both) {
    was = both.left.current.agreed.settings
    if was.changed(request) returns wanted and wanted == was {
      succeeds and identical((@left, @right), (old @left, old @right))
    }
  }

  // A request that's within the ceilings is carried out, unless a write fails.
  claim if (old self).pair() is not none {
    succeeds or fails AboveCeiling or Slot.write returned false
  }

  // A volume button moves each aid that's still here, and no ear twice. It fails only if none is.
  claim if (old self).pair() is some(both) and request is :step(steps) {
    was = both.left.current.agreed.settings
    moves_once_at_most(self, was, steps)
      and (if @left.aid() is some(now) { now.running().ear == was.left.stepped(steps) })
      and (if @right.aid() is some(now) { now.running().ear == was.right.stepped(steps) })
      and (succeeds or (@left.aid() is none and @right.aid() is none))
  }

  claim if is_in_step(old self) { is_in_step(self) }

  // An empty folder stays empty, and its partner keeps what it had agreed.
  claim keeps_step_with_blank(old self, self)

  // With one aid, an adjustment that's reported as made is stored, and one that's refused isn't.
  claim if (old self).pair() is none and present_aid(old self) is some(was) {
    if was.adjusted(request) returns wanted {
      if succeeds {
        @slot(was.side).aid() == wanted
      } else {
        fails Problem.maybe_saved
          and @slot(was.side).stored() == Stored { if_lost: was, if_landed: wanted }
          and Slot.write returned false
      }
    } else {
      fails and not (fails Problem) and identical(self, old self)
    }
  }

  both = @pair() else return @apply_alone(request)
  if not both.is_settled() { panic("recovery comes before a request") }
  before = both.left.current.agreed.settings
  after = before.changed(request)
  if after == before { return @story.push(explain.unchanged) }
  @save(both, after, reasons: []) catch :not_saved {
    :step(steps) = request else fail Problem.not_saved
    @step_alone(steps, proof_only(before))
  }
}

// This takes the place of a change from `was` that can't commit now. So the lost aid will only
// follow the steps, even if it had staged that change.
fn Saver.step_alone(edit self, steps: Steps, was: ProofOnly<Settings>) {
  proved require is_taken_back(self, was, steps)
  claim @pair() is none and (if is_in_step(old self) { is_in_step(self) })
  claim moves_once_at_most(self, was, steps)
  claim {
    side: Side = if (old @left).aid() is none { :right } else { :left }
    @slot(side.other()).aid() is none
      and if succeeds {
        leads_to(self, stepped_alone(was, side, steps))
          and @slot(side).aid() is some(now)
          and now.running().ear == was.ear(side).stepped(steps)
      } else {
        fails Problem.maybe_saved
          and @slot(side).aid() is none
          and leads_to_either(self, was, stepped_alone(was, side, steps))
      }
  }

  @apply_alone(:step(steps))
}

fn Saver.apply_alone(edit self, request: Request) {
  proved require @pair() is none
  claim @pair() is none
  claim if present_aid(old self) is some(was) and was.adjusted(request) returns wanted {
    own = @slot(was.side)
    identical(@slot(was.side.other()), (old self).slot(was.side.other()))
      and own.stored() == Stored { if_lost: if succeeds { wanted } else { was }, if_landed: wanted }
      and (if succeeds {
        own.aid() == wanted
      } else {
        own.aid() is none and fails Problem.maybe_saved
      })
  }

  claim if is_in_step(old self) { is_in_step(self) }

  before = @either_aid() else fail Problem.no_aid
  after = before.adjusted(request)
  undone = explain.left_undone(before, request)
  if after == before { return @story.push(undone else explain.unchanged) }
  line = explain.adjusted(before, after)
  if not @update(after, [line]) { fail Problem.maybe_saved }
  @story.push(line)
  if undone is some(why) { @story.push(why) }
}
