// Helpers for tests that run the real main on a simulated machine.
import file_details
import io
import server/scenarios {
  CommandResult, main_host, read_file, read_file_bytes, run_command, write_file,
}
import ./aid { Aid }
import ./main as program
import ./record { Record }
import ./settings { Side }

pub const pair_command = "pair --left-ceiling 12 --right-ceiling 8"

pub const restaurant = "set --program conversation --microphone front --noise-reduction strong "
  + "--left-volume 11 --right-tone bright"

pub const everyday = "everyday program, microphone surround, noise reduction mild"

// The status of two ears on the everyday program, such as "6 of 12" and "4 of 8".
pub fn ears(left: Str, right: Str) -> Text {
  "left:  {everyday}; volume {left}, tone neutral\nright: {everyday}; volume {right}, tone neutral\n"
}

// What `programs` prints for a pair that has used only everyday.
pub fn only_everyday(left: Int, right: Int) -> Text {
  """
    everyday (running): microphone surround, noise reduction mild; left volume {left}, tone neutral; right volume {right}, tone neutral
    conversation: not used yet
    music: not used yet
    outdoors: not used yet

    """
}

pub fn with_blank_aids(scene: fn()) {
  scenarios.run(program.main, autostart: false, () => {
    make_folder("left")
    make_folder("right")
    scene()
  })
}

// The left ear starts at 6 of 12, and the right at 4 of 8.
pub fn with_paired_aids(scene: fn()) {
  with_blank_aids(() => {
    _ = succeed(pair_command)
    scene()
  })
}

// Runs a command that has to work, and returns what it prints.
pub fn succeed(arguments: Str) -> Text {
  done = run_command(arguments)
  expect done == CommandResult { stdout: done.stdout }
  done.stdout
}

pub fn succeed_all(commands: [Str]) {
  for arguments in commands { _ = succeed(arguments) }
}

// Runs a command that has to be refused, and returns the message.
pub fn refusal(arguments: Str) -> Text {
  done = run_command(arguments)
  expect done.exit_code == 1
  done.stderr.trim_prefix("twoears: ").trim()
}

// Somebody else's aids, in the folders other-left and other-right.
pub fn pair_strangers(left_ceiling: Int, right_ceiling: Int) {
  for name in ["other-left", "other-right"] { make_folder("./{name}") }
  ceilings = "--left-ceiling {left_ceiling} --right-ceiling {right_ceiling}"
  _ = succeed("--left other-left --right other-right pair {ceilings}")
}

pub fn make_folder(path: Path) {
  main_host().run_function(() => io.make_folders(path) catch e { panic("{e}") })
}

pub fn move_folder(from: Path, to: Path) {
  main_host().run_function(() => io.rename(from, to) catch e { panic("{e}") })
}

pub fn take_away(side: Str) { move_folder("./{side}", "./{side}-pocket") }

pub fn bring_back(side: Str) { move_folder("./{side}-pocket", "./{side}") }

// An aid that isn't writable can still be read, like one whose disk is full.
pub fn set_writable(side: Str, is_writable: Bool) {
  mode = if is_writable { 0o755 } else { 0o555 }
  main_host().run_function(() => file_details.chmod("./{side}", mode) catch e { panic("{e}") })
}

pub fn aid_file(folder: Str) -> Text { "{folder}/twoears.aid" }

pub fn file_of(folder: Str) -> Text {
  read_file(aid_file(folder)) else panic("there's no aid in {folder}")
}

// What each folder holds, if anything.
pub fn files_in(folders: [Str]) -> List<List<u8>?> {
  folders.map(folder => read_file_bytes(aid_file(folder)))
}

pub fn files() -> List<List<u8>?> { files_in(["left", "right"]) }

// Puts back the two files that `files` found.
pub fn restore(copies: [List<u8>?]) {
  for at, side in ["left", "right"] {
    write_file(aid_file(side), copies[at] else panic("there was no {side} aid"))
  }
}

pub fn stored(side: Side) -> Record { record.decode(file_of(side.name)) }

pub fn store(held: Aid) {
  write_file(aid_file(held.side.name), record.encode(Record { pair_id: "a", aid: held }))
}

pub fn damage(folder: Str) {
  file = file_of(folder)
  write_file(aid_file(folder), file.first_bytes(file.size / 2))
}
