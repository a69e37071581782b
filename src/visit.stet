// One visit to the aids: lock them, recover, do one thing, and say how it went.
import io
import ./aid { NeedsPartner }
import ./failure { Failure, Problem }
import ./report
import ./rules {
  is_in_step, is_recovered, keeps_step_with_absent, keeps_step_with_blank, shows_other_owner,
  spares_ears, to_reunite,
}
import ./saver { Saver }
import ./settings { AboveCeiling, Level, Request, Side }
import ./slot { Places, SameFolder, Slot }

pub type Action =
  | fit(left_ceiling: Level, right_ceiling: Level)
  | apply(Request)
  | status
  | programs
  | history
  // A status with no recovery, so it writes nothing. It's not for two working aids.
  | glance

pub data Visit {
  story: Text = "",
  answer: Text = "",
  failure: Failure? = none,
  // This is none if the aids are mixed up, since either may be the wrong one.
  in_reach: List<Side>? = none,
  has_failing_aid: Bool = false,
}

// This prints nothing, so that a slow reader can't keep the aids locked.
pub fn run(places: Places, action: Action) -> Visit {
  proved require action is not :glance

  // The exit code is 0 for work that's done, 3 if its outcome isn't known, and otherwise 1.
  claim (result.failure is none) == (perform returned _)
  claim if result.failure is some(failed) {
    failed.exit_code
      == if perform failed Problem.maybe_saved or perform failed Problem.pairing_unfinished {
        3
      } else {
        1
      }
  }

  var saver = open(places) catch refused { return Visit { failure: refused } }
  carry_out(edit saver, action)
}

// Locks and reads the aids, or fails with the reason that they're refused.
pub fn open(places: Places) -> Saver {
  Saver.open(places) catch e {
    fail match e {
      Problem(problem) => failure.of_problem(problem)
      SameFolder(_) => failure.refusal("the two aids can't share a folder")
    }
  }
}

pub fn carry_out(edit saver: Saver, action: Action) -> Visit {
  proved require if action is :glance { saver.pair() is none }
  claim (result.failure is none) == (perform returned _)

  var failed: Failure? = none
  perform(edit saver, action) catch e {
    failed = match e {
      Problem(problem) => failure.of_problem(problem)
      NeedsPartner(need) => failure.refusal("that needs both aids, because {need.reason}")
      AboveCeiling(limit) => failure.refusal("the {limit.side} ear's ceiling is {limit.ceiling}")
    }
  }

  Visit {
    story: report.story(saver),
    answer: match action {
      :programs => report.programs(saver)
      :history => report.history(saver)
      :fit(..) | :apply(_) | :status | :glance => report.status(saver)
    },
    failure: failed,
    in_reach: in_reach(saver),
    has_failing_aid: saver.left.is_failing() or saver.right.is_failing(),
  }
}

// A damaged aid is in reach too, though it can only run standalone.
fn in_reach(saver: Saver) -> List<Side>? {
  if saver.damaged_stranger() is not none { return none }
  Side.all.filter(side => saver.slot(side).aid() is not none or saver.slot(side).is_damaged())
}

fn perform(edit saver: Saver, action: Action) {
  proved require if action is :glance { saver.pair() is none }

  // A whole command leaves the aids in step, wherever it's cut off.
  claim if is_in_step(old saver) { is_in_step(saver) }
  claim keeps_step_with_absent(old saver, saver)
  claim action is :fit(..) or keeps_step_with_blank(old saver, saver)

  claim is_recovered(saver)

  // A command that only looks raises no ceiling, and a glance writes to neither aid.
  claim if action is :status | :programs | :history and to_reunite(old saver) is some(found) {
    spares_ears(saver, found)
  }

  claim if action is :glance { identical(saver, old saver) and Slot.write never called }

  // Only `pair` touches two aids if one is damaged, and shows that it isn't the other's partner.
  claim if shows_other_owner(old saver.left, old saver.right)
      or shows_other_owner(old saver.right, old saver.left) {
    action is :fit(..) or (fails and identical(saver, old saver))
  }

  // A request is carried out once, and ends as the saver says that it did.
  claim before Saver.apply(_, request) { action == :apply(request) and not Saver.apply called }
  claim if action is :apply(_) {
    succeeds == (Saver.apply returned _)
      and (fails Problem.maybe_saved) == (Saver.apply failed Problem.maybe_saved)
  }

  // Pairing is let through, since it may have been cut off while it replaced two damaged files.
  if action is not :fit(..) and saver.damaged_stranger() is some(side) {
    fail Problem.damaged_stranger(side)
  }

  if action is not :glance { saver.recover() }
  match action {
    :fit(left_ceiling, right_ceiling) => saver.fit(left_ceiling, right_ceiling)
    :apply(request) => saver.apply(request)
    :status | :programs | :history | :glance => saver.check_any_aid()
  }
}

pub fn Visit.print(self, is_quiet: Bool) {
  output = if is_quiet { @answer } else { @story + @answer }
  for line in output.lines() { Console.print(line) }
  if @failure is some(failed) { io.print_error("twoears: {failed.message}") }
}
