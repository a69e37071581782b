// Helpers that cut a run off, just before one of its file operations.
import sim
import server/scenarios { CommandResult, run_command, start_command }
import ./scenes { bring_back, files, restore, stored, take_away, with_paired_aids }
import ./settings { Side }

// Each of these is somewhat more file operations than that kind of run makes.
pub const last_solo_operation = 25  // a request to one aid
pub const last_settling_operation = 40  // a recovery that ends both aids' doubt, and merges nothing
pub const last_save_operation = 60  // a save or a merge, with nothing to recover first
pub const last_merge_and_save_operation = 90  // a merge, and then a save
pub const last_operation = 120  // any command

// Runs the command, and takes those aids away just before its nth file operation.
pub fn run_losing(sides: [Str], operation: Int, command: Str) -> CommandResult {
  (done, removal) = sim.pause_at_file_operation(
    operation,
    1m,
    () => run_command(command),
    _ => {
      for side in sides { take_away(side) }
    },
  )

  if operation == last_operation { expect removal is none }
  if removal is none {
    for side in sides { take_away(side) }
  }

  done
}

// The ways that a run can be cut off, and the aids that each takes away.
pub table Stop | lost: List<Text> {
  kill         | []
  power_cut    | []
  lose_left    | ["left"]
  lose_right   | ["right"]
  lose_both    | ["left", "right"]
}

// Runs a command, stops it just before that file operation, and then brings any aids back. Returns
// the exit code if it lived to give one, and the stop if it got as far as that.
pub fn run_stopped(arguments: Str, stop: Stop?, operation: Int) -> (Int?, Stop?) {
  how = stop else return (run_command(arguments).exit_code, none)
  (code, reached) = sim.pause_at_file_operation(
    operation,
    1m,
    () => start_command(arguments).wait_for_exit(10s),
    _ => match how {
      :kill => scenarios.kill()
      :power_cut => scenarios.power_loss()
      else => for side in how.lost { take_away(side) }
    },
  )

  if reached is none { return (code, none) }
  for side in how.lost { bring_back(side) }
  (if how.lost.is_empty() { none } else { code }, how)
}

// A save stages its change on the left and on the right, and then commits it in the same order.
// `ending` is how the line that then finishes the change ends.
pub table SavePoint | is_left_in_doubt: Bool | ending: Str {
  both_staged       | true                   | ", since both aids had staged it."
  left_done         | false                  | " on the right aid, since the left aid had committed it."
}

fn is_in_doubt(side: Side) -> Bool { stored(side).aid.staged is not none }

// A write takes about nine file operations, so trying every third saves time and misses no point.
const search_stride = 3

// Kills the command at that point of its first save. Returns false if it never gets there.
pub fn kill_at(point: SavePoint, arguments: Str) -> Bool {
  before = files()
  for operation in 1..=last_operation by search_stride {
    _ = run_stopped(arguments, :kill, operation)
    if is_in_doubt(:right) and is_in_doubt(:left) == point.is_left_in_doubt { return true }
    restore(before)
  }

  false
}

test "each kind of run ends before the operation that's named for it" with scenarios {
  with_paired_aids(() => {
    expect run_stopped("--right nowhere louder", :kill, last_solo_operation) == (0, none)
    expect run_stopped("louder", :kill, last_merge_and_save_operation) == (0, none)
    expect run_stopped("quieter", :kill, last_save_operation) == (0, none)
    expect kill_at(:both_staged, "quieter")
    expect run_stopped("status", :kill, last_settling_operation) == (0, none)
  })
}
