// An aid that's damaged, stale or full leaves no ear louder than its wearer expects.
import server/scenarios { read_file, run_command, set_disk_fault, write_file }
import ./cuts { Stop, last_operation, run_losing, run_stopped }
import ./merge
import ./pair { Pair }
import ./samples { fitted, staging }
import ./scenes {
  aid_file, bring_back, ears, file_of, refusal, set_writable, store, succeed, with_blank_aids,
  with_paired_aids,
}
import ./settings { Choices, EarChoices, Request, Settings, Side }

test "an old copy is turned down to the volume that its partner remembers" with scenarios {
  with_paired_aids(() => {
    _ = succeed("set --left-volume 12")
    backup = file_of("left")
    _ = succeed("set --left-volume 2")
    _ = succeed("--left nowhere louder 3")
    write_file(aid_file("left"), backup)
    report = succeed("status")
    expect report.ends_with(ears("2 of 12", "7 of 8"))
    expect report.contains(
      "The left aid is turned down from 12 to 2, which its partner remembers.\n"
    )
  })
}

test "an old copy that's quieter than its partner remembers stays as it is" with scenarios {
  with_paired_aids(() => {
    backup = file_of("right")
    _ = succeed("louder 2")
    write_file(aid_file("right"), backup)
    report = succeed("status")
    expect report.ends_with(ears("8 of 12", "4 of 8")) and not report.contains("turned down")
  })
}

const right_to_the_top = Choices { right: EarChoices { ceiling: 20, volume: 20 } }

test "a ceiling that wasn't saved doesn't take effect when the partner is damaged" with scenarios {
  with_blank_aids(() => {
    store(staging(fitted(), :set(right_to_the_top)).right)
    write_file(aid_file("left"), "twoears crc")
    expect succeed("status")
      == """
        The outcome of change 2 (right ceiling from 8 to 20, right volume from 4 to 20) was unknown, so the right aid finished it with each ear's lower ceiling and volume.
        Rebuilt the left aid's damaged memory from its partner. Anything adjusted on it alone is lost.

        """
        + ears("6 of 12", "4 of 8")
  })
}

test "a blank aid joins one that's in doubt under the lower ceilings" with scenarios {
  with_blank_aids(() => {
    choices = Choices {
      program: :music,
      left: EarChoices { ceiling: 5 },
      right: EarChoices { ceiling: 20, volume: 20, tone: :soft },
    }

    store(staging(fitted(), :set(choices)).right)
    before = read_file(aid_file("right"))
    for (left, right) in [(5, 20), (12, 8)] {
      expect refusal("pair --left-ceiling {left} --right-ceiling {right}")
        == "a new aid joins with the pair's own ceilings, 5 on the left and 8 on the right"
    }

    expect read_file(aid_file("right")) == before
    expect succeed("-q pair --left-ceiling 5 --right-ceiling 8") == """
      left:  music program, microphone surround, noise reduction mild; volume 5 of 5, tone neutral
      right: music program, microphone surround, noise reduction mild; volume 4 of 8, tone soft

      """
  })
}

test "a staged change is finished beside a copy from before the last one" with scenarios {
  with_blank_aids(() => {
    first = Pair.new(Settings.new(12, 20))
    second = staging(first, :set(right_to_the_top)).settled()
    store(first.left)
    store(
      staging(second, :set(Choices { program: :outdoors, right: EarChoices { ceiling: 8 } })).right
    )
    report = succeed("status")
    expect report.starts_with("The outcome of change 3 (")
    expect report.ends_with(ears("6 of 12", "8 of 8").replace("everyday", "outdoors"))
  })
}

// The second copy was made while its aid had yet to commit change 2, which the partner had.
test "a copy from just before a save looks like a change that was taken back" with scenarios {
  with_blank_aids(() => {
    staged = staging(fitted(), :set(Choices { right: EarChoices { volume: 5 } }))
    (copied, before, right) =
      each((fitted().left, fitted(), "4 of 8"), (staged.left, staged.settled(), "5 of 8"))
    store(copied)
    store(
      staging(before, :set(Choices { program: :music, right: EarChoices { ceiling: 3 } })).right
    )
    expect succeed("-q status") == ears("6 of 12", right)
  })
}

test "what was adjusted in doubt outlasts the partner's memory" with scenarios {
  with_blank_aids(() => {
    store(staging(fitted(), :set(right_to_the_top)).right)
    _ = succeed("louder 2")
    _ = succeed("set --right-tone soft")
    write_file(aid_file("left"), "")
    expect succeed("-q status")
      == ears("8 of 12", "6 of 8").replace("8, tone neutral", "8, tone soft")
  })
}

// The right ear's two possible volumes are the one that it had, and the one that follows the left.
test "a merge whose outcome is lost keeps the solo volume, but not the other ear's rise"
    with scenarios {
  with_blank_aids(() => {
    (steps, left, right) = each((2, "8 of 12", "4 of 8"), (-2, "4 of 12", "2 of 8"))
    apart = Pair { ..fitted(), left: fitted().left.adjusted(:step(steps)) }
    store(apart.staging(Settings.new(12, 8).changed(:step(steps))).left)
    write_file(aid_file("right"), "")
    expect succeed("-q status") == ears(left, right)
  })
}

table Loss | command: Str {
  damaged  | "-q status"
  blank    | "-q pair --left-ceiling 10 --right-ceiling 8"
  old_copy | "-q status"
}

test "wherever recovery from a lost outcome is cut off, the next one comes to the same"
    with scenarios {
  set_time_limit(120s)
  with_blank_aids(() => {
    (side, loss) = (each(Side.all), each(Loss.all))
    choices = Choices {
      program: :music,
      left: EarChoices { ceiling: 10, volume: 9 },
      right: EarChoices { ceiling: 20, volume: 2 },
    }

    staged = staging(staging(fitted(), :step(-1)).settled(), :set(choices))
    store(staged.aid(side.other()).adjusted(:step(-1)))
    match loss {
      :damaged => write_file(aid_file(side.name), "")
      :blank => {}
      :old_copy => store(fitted().aid(side))
    }

    _ = run_stopped(loss.command, each(Stop.all), each(1..=last_operation))
    _ = run_command(loss.command)

    // The lower volumes are 5 and 2. An old copy doesn't follow its partner's step down.
    expected = match (loss, side) {
      (:old_copy, :left) => ears("5 of 10", "1 of 8")
      (:old_copy, :right) => ears("4 of 10", "2 of 8")
      else => ears("4 of 10", "1 of 8")
    }

    expect succeed("-q status") == expected.replace("everyday", "music")
  })
}

test "an aid that's lost before it's told isn't said to have finished the change" with scenarios {
  with_blank_aids(() => {
    store(staging(fitted(), :set(right_to_the_top)).right)
    write_file(aid_file("left"), "")
    set_disk_fault(:full)
    report = run_command("status").stdout
    expect report.starts_with("The right aid was lost during recovery, so it may still be unsure")
    expect not report.contains("finished") and not report.contains("Rebuilt")
  })
}

test "a volume button works on one aid while the other can't be written" with scenarios {
  with_paired_aids(() => {
    (stuck, line) = each(
      ("right", "Adjusted the left aid alone (volume from 6 to 4).\n"),
      ("left", "Adjusted the right aid alone (volume from 4 to 2).\n"),
    )

    set_writable(stuck, false)
    expect refusal("set --left-volume 1 --right-volume 1").starts_with("the change wasn't saved")
    expect succeed("quieter 2").starts_with(line)
    set_writable(stuck, true)
    expect succeed("-q status") == ears("4 of 12", "2 of 8")
  })
}

test "if neither aid can be written, a volume button ends as it does on one alone" with scenarios {
  with_paired_aids(() => {
    for side in ["left", "right"] { set_writable(side, false) }
    expect run_command("--right nowhere quieter").exit_code == 3
    expect run_command("quieter").exit_code == 3
  })
}

// The aid may leave with the change staged, which mustn't then count beside its partner's steps.
test "wherever one aid leaves, a press moves each ear exactly once" with scenarios {
  with_paired_aids(() => {
    side = each("left", "right")
    expect run_losing([side], each(1..=last_operation), "louder 2").exit_code == 0
    bring_back(side)
    expect succeed("-q status") == ears("8 of 12", "6 of 8")
  })
}

test "wherever a press beside a failing aid is cut off, it moves each ear once or not at all"
    with scenarios {
  set_time_limit(120s)
  with_paired_aids(() => {
    stuck = each("left", "right")
    set_writable(stuck, false)
    (code, _) = run_stopped("louder 2", each(Stop.all), each(1..=last_operation))
    set_writable(stuck, true)
    after = succeed("-q status")
    is_moved = after == ears("8 of 12", "6 of 8")
    expect is_moved or after == ears("6 of 12", "4 of 8")
    if code == 0 { expect is_moved }
    if code == 1 { expect not is_moved }
  })
}

// Both ears were at 10 of 20, and one aid missed the commit of `louder 2`. It's then pressed alone.
table Pressed | command: Str | if_saved: (Int, Int) | if_undone: (Int, Int) {
  up_one      | "louder 1"   | (11, 12)             | (11, 11)
  up_two      | "louder 2"   | (12, 12)             | (12, 12)
  up_three    | "louder 3"   | (13, 13)             | (13, 13)
  down_one    | "quieter 1"  | (9, 11)              | (9, 9)
}

test "making up for a missed change doesn't count twice" with scenarios {
  with_blank_aids(() => {
    (side, pressed, is_saved) = (each(Side.all), each(Pressed.all), each(true, false))
    before = Pair.new(Settings.new(20, 20))
    staged = staging(before, :step(2))
    store(staged.aid(side))
    outcome = if is_saved { staged.settled() } else { before }
    store(outcome.aid(side.other()))
    (own, partners) = if is_saved { pressed.if_saved } else { pressed.if_undone }
    expect succeed("--{side.other()} nowhere {pressed.command}").contains("volume {own} of 20")

    (left, right) = if side is :left { (own, partners) } else { (partners, own) }
    expect succeed("-q status") == ears("{left} of 20", "{right} of 20")
  })
}

// Both ears were at 10 of 20, and one aid alone staged a change to 4, which it has dropped to.
table Undone | commands: List<Text>      | own: Int | partners: Int {
  part_way   | ["louder 3"]              | 7        | 10
  back_up    | ["louder 6"]              | 10       | 10
  beyond     | ["louder 8"]              | 12       | 12
  up_in_all  | ["louder 6", "quieter 1"] | 9        | 10
  down       | ["louder 1", "quieter 3"] | 2        | 8
}

test "making up for a doubt doesn't turn the partner up when the change is undone" with scenarios {
  with_blank_aids(() => {
    (side, undone) = (each(Side.all), each(Undone.all))
    before = Pair.new(Settings.new(20, 20))
    four = EarChoices { volume: 4 }
    request: Request = each(:step(-6), :set(Choices { program: :music, left: four, right: four }))
    store(staging(before, request).aid(side))
    store(before.aid(side.other()))
    for command in undone.commands { _ = succeed("--{side.other()} nowhere {command}") }

    (own, partners) = ("{undone.own} of 20", "{undone.partners} of 20")
    expect succeed("-q status")
      == if side is :left { ears(own, partners) } else { ears(partners, own) }
  })
}

// The left ear is below its committed volume, though its steps add up to louder.
test "steps from before an undone merge are followed only above the committed volume"
    with scenarios {
  with_blank_aids(() => {
    before = Pair.new(Settings.new(20, 20))
    left = before.left.adjusted(:set(Choices { left: EarChoices { volume: 2 } })).adjusted(:step(3))
    apart = Pair { ..before, left }
    store(apart.staging(merge.settings(apart)).left)
    store(before.right)
    (command, own, partners) =
      each(("status", 5, 10), ("quieter", 4, 10), ("louder", 6, 10), ("louder 7", 12, 12))
    _ = succeed("--right nowhere {command}")
    expect succeed("-q status") == ears("{own} of 20", "{partners} of 20")
  })
}

test "unmuting one aid leaves the other where it was" with scenarios {
  with_paired_aids(() => {
    for command in ["set --left-volume 0", "louder 6"] { _ = succeed("--right nowhere {command}") }
    expect succeed("status")
      == "While alone, the left aid's volume went to 6.\nSaved change 2.\n"
        + ears("6 of 12", "4 of 8")
  })
}

test "the partner follows just the steps that went above the agreed volume" with scenarios {
  with_paired_aids(() => {
    for command in ["set --right-volume 0", "louder 6"] { _ = succeed("--left nowhere {command}") }
    expect succeed("status")
      == """
        While alone, the right aid's volume went to 6.
        The left aid follows it 2 steps up.
        Saved change 2 (left volume from 6 to 8, right volume from 4 to 6).

        """
        + ears("8 of 12", "6 of 8")
  })
}

test "after a reset on one aid, the partner follows only steps above the agreed volume"
    with scenarios {
  with_paired_aids(() => {
    _ = succeed("set --left-volume 9")
    for command in ["reset", "louder 4"] { _ = succeed("--right nowhere {command}") }
    report = succeed("status")
    expect report.contains("follows it 1 step up.\n")
      and report.ends_with(ears("10 of 12", "5 of 8"))
  })
}

test "steps down are passed on in full, even by an aid that ends louder" with scenarios {
  with_paired_aids(() => {
    for command in ["set --left-volume 12", "quieter 3"] {
      _ = succeed("--right nowhere {command}")
    }

    expect succeed("status")
      == """
        While alone, the left aid's volume went to 9.
        The right aid follows it 3 steps down.
        Saved change 2 (left volume from 6 to 9, right volume from 4 to 1).

        """
        + ears("9 of 12", "1 of 8")
  })
}
