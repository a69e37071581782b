// A press of a volume button moves each ear once, whichever aid fails or leaves.
import server/scenarios { run_command }
import ./cuts { Stop, last_operation, run_losing, run_stopped }
import ./scenes { bring_back, ears, refusal, set_writable, succeed, with_paired_aids }

test "a volume button works on one aid while the other can't be written" with scenarios {
  with_paired_aids(() => {
    (stuck, line) = each(
      ("right", "Adjusted the left aid alone (volume from 6 to 4).\n"),
      ("left", "Adjusted the right aid alone (volume from 4 to 2).\n"),
    )

    set_writable(stuck, false)
    expect refusal("set --left-volume 1 --right-volume 1").starts_with("the change wasn't saved")
    expect succeed("quieter 2").starts_with(line)
    set_writable(stuck, true)
    expect succeed("-q status") == ears("4 of 12", "2 of 8")
  })
}

test "if neither aid can be written, a volume button ends as it does on one alone" with scenarios {
  with_paired_aids(() => {
    for side in ["left", "right"] { set_writable(side, false) }
    expect run_command("--right nowhere quieter").exit_code == 3
    expect run_command("quieter").exit_code == 3
  })
}

// The aid may leave with the change staged, which mustn't then count beside its partner's steps.
test "wherever one aid leaves, a press moves each ear exactly once" with scenarios {
  with_paired_aids(() => {
    side = each("left", "right")
    expect run_losing([side], each(1..=last_operation), "louder 2").exit_code == 0
    bring_back(side)
    expect succeed("-q status") == ears("8 of 12", "6 of 8")
  })
}

test "wherever a press beside a failing aid is cut off, it moves each ear once or not at all"
    with scenarios {
  set_time_limit(120s)
  with_paired_aids(() => {
    stuck = each("left", "right")
    set_writable(stuck, false)
    (code, _) = run_stopped("louder 2", each(Stop.all), each(1..=last_operation))
    set_writable(stuck, true)
    after = succeed("-q status")
    is_moved = after == ears("8 of 12", "6 of 8")
    expect is_moved or after == ears("6 of 12", "4 of 8")
    if code == 0 { expect is_moved }
    if code == 1 { expect not is_moved }
  })
}

test "wherever an aid vanishes in a merge, the steps are counted once" with scenarios {
  with_paired_aids(() => {
    _ = succeed("--right nowhere louder 2")
    side = each("left", "right")
    expect run_losing([side], each(1..=last_operation), "status").exit_code == 0
    bring_back(side)
    status = succeed("-q status")
    expect status.contains("volume 8 of 12") and status.contains("volume 6 of 8")
  })
}

test "whatever fault hits a merge, the steps are counted once" with scenarios {
  with_paired_aids(() => {
    _ = succeed("--left nowhere louder 3")
    _ = simulate(() => run_command("status"))
    status = succeed("-q status")
    expect status.contains("volume 9 of 12") and status.contains("volume 7 of 8")
  })
}
