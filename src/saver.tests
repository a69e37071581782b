// Saves that are cut off, by an aid that leaves or by a machine that fails.
import sim
import server/scenarios { check_all_or_nothing, check_concurrent, run_command, set_disk_fault }
import ./cuts { Stop, last_operation, last_save_operation, run_losing, run_stopped }
import ./scenes { aid_file, bring_back, damage, file_of, pair_command, succeed, with_paired_aids }

const change = "set --microphone front --right-volume 2"

// The microphone that this aid runs when it's alone, or none for its standalone program.
fn microphone_alone(side: Str) -> Text? {
  other = if side == "left" { "right" } else { "left" }
  status = succeed("--{other} nowhere status")
  is_standalone = status.contains("standalone program, microphone surround, noise reduction off")
  expect is_standalone == status.contains("can't tell whether change 2")
  if is_standalone {
    none
  } else if status.contains("microphone front") {
    "front"
  } else {
    "surround"
  }
}

test "wherever aids vanish in a save, each is right or standalone, and the exit code is true"
    with scenarios {
  with_paired_aids(() => {
    sides: List<Str> = each(["left"], ["right"], ["left", "right"])
    before = succeed("-q status")
    done = run_losing(sides, each(1..=last_operation), change)
    for side in sides { bring_back(side) }
    alone = [microphone_alone("left"), microphone_alone("right")]

    after = succeed("-q status")
    is_saved = after != before
    expect not is_saved or after == before.replace("surround", "front").replace("4 of 8", "2 of 8")
    expect alone.all(heard => heard is none or (heard == "front") == is_saved)
    expect done.exit_code == (if is_saved { 0 } else { 1 })
      or (done.exit_code == 3 and sides.size == 2)

    // An aid that stayed isn't left in doubt.
    if sides == ["left"] { expect alone[1] is not none }
    if sides == ["right"] { expect alone[0] is not none }
  })
}

test "a recovery on a full disk doesn't say that it finished the change" with scenarios {
  with_paired_aids(() => {
    _ = run_losing(["right"], each(1..=last_save_operation), change)
    bring_back("right")
    if microphone_alone("right") is not none { return }
    set_disk_fault(:full)
    report = succeed("status")
    expect microphone_alone("right") is none
    expect not report.contains("Finished")
    expect report.starts_with(
      "The right aid was lost during recovery, so it may still be unsure of change 2"
    )
  })
}

test "after a kill, a power cut or a disk error, a change is all there or not at all"
    with scenarios {
  with_paired_aids(() => check_all_or_nothing(change, reads: ["-q status"]))
}

test "whatever fault hits a save, each aid alone is right or standalone" with scenarios {
  with_paired_aids(() => {
    done = simulate(() => run_command(change))
    alone = [microphone_alone("left"), microphone_alone("right")]
    scenarios.power_loss()
    is_saved = succeed("-q status").contains("microphone front")
    expect alone.all(heard => heard is none or (heard == "front") == is_saved)
    if done.exit_code == 0 { expect is_saved }
    if done.exit_code == 1 { expect not is_saved }
  })
}

test "a solo adjustment is all there or not at all" with scenarios {
  with_paired_aids(() => {
    check_all_or_nothing("--right nowhere set --left-volume 2 --left-tone soft", reads: [
      "-q --right nowhere status",
    ])
  })
}

// The kill can leave a file that's visible but not durable, which the next run mustn't build on.
test "a kill, and then a power cut during the recovery, leave no aid sure of the wrong program"
    with scenarios {
  set_time_limit(300s)
  with_paired_aids(() => {
    killed_at = each(1..=last_operation)
    (_, kill) =
      sim.pause_at_file_operation(killed_at, 1m, () => run_command(change), _ => scenarios.kill())

    // Unless a change was left staged, recovery writes nothing.
    is_staged = ["left", "right"].any(side => file_of(side).contains(`"staged"`))
    if kill is none or not is_staged { return }
    _ = simulate(only: [:crash, :power_loss], () => run_command("status"))
    alone = [microphone_alone("left"), microphone_alone("right")]
    is_saved = succeed("-q status").contains("microphone front")
    expect alone.all(heard => heard is none or (heard == "front") == is_saved)
  })
}

const quiet_change = "set --microphone front --left-ceiling 5 --right-ceiling 3"
const quiet_pairing = "pair --left-ceiling 5 --right-ceiling 3"

// What the pair runs before that change, and after it.
fn statuses() -> (Text, Text) {
  before = succeed("-q status")
  (
    before,
    before.replace("surround", "front").replace("6 of 12", "5 of 5").replace("4 of 8", "3 of 3"),
  )
}

// Cuts that change off at each point, in each way. Returns its exit code, if it gave one.
fn cut_quiet_change() -> Int? {
  operation = each(1..=last_save_operation)
  (code, stopped) = run_stopped(quiet_change, each(Stop.all), operation)
  if operation == last_save_operation { expect stopped is none }
  code
}

test "wherever a save was cut off, losing either aid's memory loses no saved change"
    with scenarios {
  set_time_limit(120s)
  with_paired_aids(() => {
    (before, after) = statuses()
    code = cut_quiet_change()
    (lost, survivor) = each(("left", "right"), ("right", "left"))
    known = microphone_alone(survivor)
    is_finished = known != "surround"
    if each(true, false) {
      damage(lost)
    } else {
      scenarios.remove_file(aid_file(lost))
      expect run_command(if is_finished { pair_command } else { quiet_pairing }).exit_code == 1
      _ = succeed(if is_finished { quiet_pairing } else { pair_command })
    }

    expect succeed("-q status") == if is_finished { after } else { before }
    if code == 0 { expect is_finished }

    // One that wasn't saved only appears if the survivor was still in doubt (NOTES.md).
    if code == 1 { expect known != "front" }
  })
}

test "wherever a save was cut off, it outlasts an old backup if the other aid committed it"
    with scenarios {
  set_time_limit(120s)
  with_paired_aids(() => {
    (before, after) = statuses()
    (restored, survivor) = each(("left", "right"), ("right", "left"))
    backup = file_of(restored)
    code = cut_quiet_change()
    is_committed = microphone_alone(survivor) == "front"
    scenarios.write_file(aid_file(restored), backup)

    // An aid in doubt can't tell this from a change that never reached its partner (README.md).
    expect succeed("-q status") == if is_committed { after } else { before }
    if code == 1 { expect not is_committed }
  })
}

table Concurrent | arguments: Str {
  status         | "-q status"
  both_louder    | "-q louder"
  program        | "-q set --program music"
  left_alone     | "-q --right nowhere quieter 2"
  right_alone    | "-q --left nowhere louder 3"
  swapped        | "-q --left right --right left status"
}

test "two commands at once act as if one ran after the other" with scenarios {
  set_time_limit(120s)
  (first, second) = (each(Concurrent.all), each(Concurrent.all))
  with_paired_aids(() => check_concurrent(first.arguments, second.arguments, reads: ["-q status"]))
}
