// twoears [--left FOLDER] [--right FOLDER] COMMAND
import cli
import io
import ./device { Device }
import ./report
import ./rules
import ./saver { Saver }
import ./settings { Choices, EarChoices, Level }
import ./slot { Places, Slot }
import ./visit { Action }
import ./watch

// There's one way to change a file, so what's proved of it covers every command.
claim never uses files except [
  files.read,
  io.Folder.open_to_edit,
  io.Folder.lock,
  io.Folder.sync,
  Device.write,
]

claim never uses Device.write except [Slot.write]
claim never uses Slot.write except [Saver.write]

// Whatever the command, two aids whose settings are shown have been reunited.
claim before report.status(saver) { rules.is_recovered(saver) }
claim before report.programs(saver) { rules.is_recovered(saver) }

// Saves the settings of a pair of hearing aids, either of which may vanish at any moment.
data Options {
  left: cli.File?,   // the left aid's folder (default: left)
  right: cli.File?,  // the right aid's folder (default: right)
  quiet: Bool,       // leave out the explanation of what happened
  command: Command,
}

Options is cli.Cli {
  left as "--left FOLDER"
  right as "--right FOLDER"
  quiet as "-q --quiet"
  command as "COMMAND"
}

type Command =
  | pair(Fitting)             // pair two blank aids, or a blank one with a fitted one
  | status                    // reunite the aids if both are present, and show what each runs
  | set(Changes)              // change settings, all of them or none
  | louder(steps: Presses?)   // turn the volume up, by one step or more
  | quieter(steps: Presses?)  // turn the volume down, by one step or more
  | reset                     // put the running program back to how a new pair starts
  | programs                  // show each program's settings
  | history                   // show what each aid remembers
  | watch                     // keep running, and reunite the aids whenever one returns

type Presses = Int where 1 <= it <= settings.max_level

data Fitting {
  left_ceiling: Level,   // the left ear's highest volume
  right_ceiling: Level,  // the right ear's highest volume
}

data Changes {
  program: settings.Program?,                 // both ears
  microphone: settings.Microphone?,           // both ears
  noise_reduction: settings.NoiseReduction?,  // both ears
  left_volume: Level?,
  right_volume: Level?,
  left_tone: settings.Tone?,
  right_tone: settings.Tone?,
  left_ceiling: Level?,
  right_ceiling: Level?,
}

Changes is cli.Cli {
  program as "--program"
  microphone as "--microphone"
  noise_reduction as "--noise-reduction"
  left_tone as "--left-tone"
  right_tone as "--right-tone"
}

fn Changes.choices(self) -> Choices {
  Choices {
    program: @program,
    microphone: @microphone,
    noise_reduction: @noise_reduction,
    left: EarChoices { ceiling: @left_ceiling, volume: @left_volume, tone: @left_tone },
    right: EarChoices { ceiling: @right_ceiling, volume: @right_volume, tone: @right_tone },
  }
}

fn main() -> u8 {
  // Apart from `watch`, a command exits with the code that its visit gave.
  claim watch.run called
    or cli.report called
    or any visit.run returned done { result == (done.failure?.exit_code else 0) }

  options = cli.read<Options>("twoears") catch e { return cli.report(e) }
  places = Places {
    left: options.left?.path() else "left",
    right: options.right?.path() else "right",
  }

  action: Action = match options.command {
    :pair(fitting) => :fit(fitting.left_ceiling, fitting.right_ceiling)
    :status => :status
    :set(changes) => :apply(:set(changes.choices()))
    :louder(steps) => :apply(:step(steps else 1))
    :quieter(steps) => :apply(:step(-(steps else 1)))
    :reset => :apply(:reset)
    :programs => :programs
    :history => :history
    :watch => {
      watch.run(places, options.quiet)
      return 0
    }
  }

  done = visit.run(places, action)
  done.print(options.quiet)
  done.failure?.exit_code else 0
}
