// twoears [--left FOLDER] [--right FOLDER] COMMAND
import cli
import io
import ./aid { NeedsPartner }
import ./failure { Failure }
import ./report
import ./saver { Problem, Saver }
import ./settings { AboveCeiling, Choices, EarChoices, Level }
import ./slot { Places, SameFolder }

// Saves the settings of a pair of hearing aids, either of which may vanish at any moment.
data Options {
  left: cli.File?,   // the left aid's folder (default: left)
  right: cli.File?,  // the right aid's folder (default: right)
  quiet: Bool,       // print the settings without the explanation
  command: Command,
}

Options is cli.Cli {
  left as "--left FOLDER"
  right as "--right FOLDER"
  quiet as "-q --quiet"
  command as "COMMAND"
}

type Command =
  | pair(Fitting)             // pair two blank aids, or a blank one with a fitted one
  | status                    // reunite the aids if both are present, and show what each runs
  | set(Changes)              // change settings, all of them or none
  | louder(steps: Presses?)   // turn the volume up, by one step or more
  | quieter(steps: Presses?)  // turn the volume down, by one step or more

type Presses = Int where 1 <= it <= settings.max_level

data Fitting {
  left_ceiling: Level,   // the left ear's highest volume
  right_ceiling: Level,  // the right ear's highest volume
}

data Changes {
  program: settings.Program?,                 // both ears
  microphone: settings.Microphone?,           // both ears
  noise_reduction: settings.NoiseReduction?,  // both ears
  left_volume: Level?,
  right_volume: Level?,
  left_tone: settings.Tone?,
  right_tone: settings.Tone?,
  left_ceiling: Level?,
  right_ceiling: Level?,
}

Changes is cli.Cli {
  program as "--program"
  microphone as "--microphone"
  noise_reduction as "--noise-reduction"
  left_tone as "--left-tone"
  right_tone as "--right-tone"
}

fn Changes.choices(self) -> Choices {
  Choices {
    program: @program,
    microphone: @microphone,
    noise_reduction: @noise_reduction,
    left: EarChoices { ceiling: @left_ceiling, volume: @left_volume, tone: @left_tone },
    right: EarChoices { ceiling: @right_ceiling, volume: @right_volume, tone: @right_tone },
  }
}

fn perform(edit saver: Saver, command: Command) {
  saver.recover()
  match command {
    :pair(fitting) => saver.fit(fitting.left_ceiling, fitting.right_ceiling)
    :status => saver.check_any_aid()
    :set(changes) => saver.apply(:set(changes.choices()))
    :louder(steps) => saver.apply(:step(steps else 1))
    :quieter(steps) => saver.apply(:step(-(steps else 1)))
  }
}

data Visit { story: Text = "", status: Text = "", failure: Failure? = none }

// This returns its text and prints nothing, so that a slow reader can't keep the aids locked.
fn visit(places: Places, command: Command) -> Visit {
  var saver = Saver.open(places) catch e {
    return match e {
      Problem(problem) => Visit { failure: failure.of_problem(problem) }
      SameFolder(_) => Visit { failure: failure.refusal("the two aids can't share a folder") }
    }
  }

  var failed: Failure? = none
  perform(edit saver, command) catch e {
    failed = match e {
      Problem(problem) => failure.of_problem(problem)
      NeedsPartner(need) => failure.refusal("that needs both aids, because {need.reason}")
      AboveCeiling(limit) => failure.refusal("the {limit.side} ear's ceiling is {limit.ceiling}")
    }
  }

  Visit { story: report.story(saver), status: report.status(saver), failure: failed }
}

fn main() -> u8 {
  options = cli.read<Options>("twoears") catch e { return cli.report(e) }
  places = Places {
    left: options.left?.path() else "left",
    right: options.right?.path() else "right",
  }

  done = visit(places, options.command)
  output = if options.quiet { done.status } else { done.story + done.status }
  for line in output.lines() { Console.print(line) }
  failed = done.failure else return 0
  io.print_error("twoears: {failed.message}")
  failed.exit_code
}
