// Helpers for tests that run the real main on a simulated machine.
import io
import server/scenarios { CommandResult, main_host, run_command }
import ./main as program

pub const pair_command = "pair --left-ceiling 12 --right-ceiling 8"
pub const everyday = "everyday program, microphone surround, noise reduction mild"

pub fn with_blank_aids(scene: fn()) {
  scenarios.run(program.main, autostart: false, () => {
    make_folder("left")
    make_folder("right")
    scene()
  })
}

// The left ear starts at 6 of 12, and the right at 4 of 8.
pub fn with_paired_aids(scene: fn()) {
  with_blank_aids(() => {
    _ = succeed(pair_command)
    scene()
  })
}

// Runs a command that has to work, and returns what it prints.
pub fn succeed(arguments: Str) -> Text {
  done = run_command(arguments)
  expect done == CommandResult { stdout: done.stdout }
  done.stdout
}

// Runs a command that has to be refused, and returns the message.
pub fn refusal(arguments: Str) -> Text {
  done = run_command(arguments)
  expect done.exit_code == 1
  done.stderr.trim_prefix("twoears: ").trim()
}

pub fn make_folder(path: Path) {
  main_host().run_function(() => io.make_folders(path) catch e { panic("{e}") })
}

pub fn move_folder(from: Path, to: Path) {
  main_host().run_function(() => io.rename(from, to) catch e { panic("{e}") })
}

pub fn take_away(side: Str) { move_folder("./{side}", "./{side}-pocket") }

pub fn bring_back(side: Str) { move_folder("./{side}-pocket", "./{side}") }
