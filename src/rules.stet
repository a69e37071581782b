// The terms in which the rules of NOTES.md are claimed of a whole run. None of this is built.
//
// A run's claims hold whichever of its writes fail, and whether or not those land. That covers a
// kill or a power cut too, which leaves what a failure of one write and of every later one would.
import ./aid { Aid }
import ./pair { are_in_step }
import ./saver { Saver }
import ./slot { Slot }

pub spec fn belong_together(left: Slot, right: Slot) -> Bool {
  (if left.record() is some(one) { one.aid.side is :left })
    and (if right.record() is some(other) { other.aid.side is :right })
    and (if left.record() is some(one) and right.record() is some(other) {
      one.pair_id == other.pair_id
    })
}

// Whether the two folders are in step, whatever became of the writes that failed.
pub spec fn is_in_step(saver: Saver) -> Bool {
  every left: Aid {
    every right: Aid {
      if saver.left.may_hold(left) and saver.right.may_hold(right) { are_in_step(left, right) }
    }
  }
}

// An aid whose partner was out of use from the start keeps all that the partner relies on.
pub spec fn keeps_step_with_absent(before: Saver, after: Saver) -> Bool {
  (if before.right.is_out_of_use() { keeps_agreements(before.left, after.left) })
    and (if before.left.is_out_of_use() { keeps_agreements(before.right, after.right) })
}

spec fn keeps_agreements(before: Slot, after: Slot) -> Bool {
  every now: Aid {
    if before.aid() is some(was) and after.may_hold(now) {
      now.current.agreed == was.current.agreed and now.staged_change() == was.staged_change()
    }
  }
}
