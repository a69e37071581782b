// twoears [--left FOLDER] [--right FOLDER] COMMAND
import cli
import io
import ./report
import ./saver { Problem, Saver }
import ./settings { Level }
import ./slot { Places, SameFolder }

// Saves the settings of a pair of hearing aids, either of which may vanish at any moment.
data Options {
  left: cli.File?,   // the left aid's folder (default: left)
  right: cli.File?,  // the right aid's folder (default: right)
  quiet: Bool,       // print the settings without the explanation
  command: Command,
}

Options is cli.Cli {
  left as "--left FOLDER"
  right as "--right FOLDER"
  quiet as "-q --quiet"
  command as "COMMAND"
}

type Command =
  | pair(Fitting)  // make a pair of two blank aids
  | status         // show what each aid runs

data Fitting {
  left_ceiling: Level,   // the left ear's highest volume
  right_ceiling: Level,  // the right ear's highest volume
}

// Why a command didn't do its work.
data Failure { exit_code: u8, message: Text }

const nothing_done: u8 = 1
const outcome_unknown: u8 = 3

fn failure_of(problem: Problem) -> Failure {
  message = match problem {
    :wrong_side(side) => "the folder for the {side} aid holds a {side.other()} aid"
    :strangers => "these two aids belong to different pairs"
    :no_aid => "there's no working aid in either folder"
    :pairing_needs_both => "pairing needs both folders"
    :already_paired => "these aids are already paired"
    :pairing_unfinished => "pairing was interrupted, so run it again with both aids present"
  }

  Failure {
    exit_code: if problem is :pairing_unfinished { outcome_unknown } else { nothing_done },
    message,
  }
}

fn perform(edit saver: Saver, command: Command) {
  match command {
    :pair(fitting) => saver.fit(fitting.left_ceiling, fitting.right_ceiling)
    :status => saver.check_any_aid()
  }
}

data Visit { story: Text = "", status: Text = "", failure: Failure? = none }

// This returns its text and prints nothing, so that a slow reader can't keep the aids locked.
fn visit(places: Places, command: Command) -> Visit {
  var saver = Saver.open(places) catch e {
    return Visit {
      failure: match e {
        Problem(problem) => failure_of(problem)
        SameFolder(_) => Failure {
          exit_code: nothing_done,
          message: "the two aids can't share a folder",
        }
      },
    }
  }

  var failure: Failure? = none
  perform(edit saver, command) catch problem { failure = failure_of(problem) }
  Visit { story: report.story(saver), status: report.status(saver), failure }
}

fn main() -> u8 {
  options = cli.read<Options>("twoears") catch e { return cli.report(e) }
  places = Places {
    left: options.left?.path() else "left",
    right: options.right?.path() else "right",
  }

  done = visit(places, options.command)
  output = if options.quiet { done.status } else { done.story + done.status }
  for line in output.lines() { Console.print(line) }
  failure = done.failure else return 0
  io.print_error("twoears: {failure.message}")
  failure.exit_code
}
