// `reset` puts the running program back to how a new pair starts.
import server/scenarios { CommandResult, check_all_or_nothing, check_concurrent, run_command }
import ./cuts { last_operation, run_losing }
import ./scenes {
  bring_back, damage, everyday, files, refusal, set_writable, succeed, succeed_all, with_blank_aids,
  with_paired_aids,
}

// Three programs have been used, and nothing in the running one is as it started.
fn with_fiddled_aids(scene: fn()) {
  with_blank_aids(() => {
    succeed_all([
      "pair --left-ceiling 13 --right-ceiling 9",
      "set --left-volume 8 --right-volume 3 --right-tone soft",
      "set --program music --microphone back --noise-reduction off --left-volume 12 --left-tone bright",
      "set --right-volume 9 --right-tone neutral",
      "set --program conversation --microphone front --noise-reduction strong --left-volume 11 "
        + "--left-tone soft --right-volume 2 --right-tone bright",
    ])
    scene()
  })
}

const after_reset = """
  left:  conversation program, microphone surround, noise reduction mild; volume 6 of 13, tone neutral
  right: conversation program, microphone surround, noise reduction mild; volume 4 of 9, tone neutral

  """

test "a reset is one change to the running program, and a second changes nothing" with scenarios {
  with_fiddled_aids(() => {
    saved =
      "Saved change 6 (microphone from front to surround, noise reduction from strong to mild, "
        + "left volume from 11 to 6, left tone from soft to neutral, "
        + "right volume from 2 to 4, right tone from bright to neutral).\n"
    expect succeed("reset") == saved + after_reset
    expect succeed("history").count(saved) == 2

    before = files()
    expect succeed("reset") == "Nothing needed changing.\n{after_reset}"
    expect files() == before
    expect succeed("programs") == """
      everyday: microphone surround, noise reduction mild; left volume 8, tone neutral; right volume 3, tone soft
      conversation (running): microphone surround, noise reduction mild; left volume 6, tone neutral; right volume 4, tone neutral
      music: microphone back, noise reduction off; left volume 12, tone bright; right volume 9, tone neutral
      outdoors: not used yet

      """
  })
}

test "`reset` is in the help, and takes no arguments" with scenarios {
  with_fiddled_aids(() => {
    expect succeed("--help").lines().any(line => line.trim().starts_with("reset "))
    done = run_command("reset music")
    expect done.exit_code == 2 and done.stdout == ""
  })
}

test "solo adjustments are merged before they're reset" with scenarios {
  with_blank_aids(() => {
    succeed_all([
      "pair --left-ceiling 20 --right-ceiling 1",
      "set --program outdoors",
      "set --microphone back",
      "louder 4",
      "--right nowhere louder 2",
    ])
    expect succeed("reset") == """
      While alone, the left aid's volume went to 16.
      The right aid follows it 2 steps up, but stops at its ceiling of 1.
      Saved change 5 (left volume from 14 to 16).
      Saved change 6 (microphone from back to surround, left volume from 16 to 10, right volume from 1 to 0).
      left:  outdoors program, microphone surround, noise reduction mild; volume 10 of 20, tone neutral
      right: outdoors program, microphone surround, noise reduction mild; volume 0 of 1, tone neutral

      """
  })
}

test "like a `set`, a reset isn't saved if one aid can't be written" with scenarios {
  with_fiddled_aids(() => {
    (stuck, before) = (each("left", "right"), succeed("status"))
    set_writable(stuck, false)
    expect refusal("reset").starts_with("the change wasn't saved")
    set_writable(stuck, true)
    expect succeed("status") == before
  })
}

// The status after that aid has been reset alone.
fn after_reset_alone(before: Str, side: Str) -> Text {
  if side == "left" {
    before.replace("11 of 13, tone soft", "6 of 13, tone neutral")
  } else {
    before.replace("2 of 9, tone bright", "4 of 9, tone neutral")
  }
}

// An aid that's lost before it has been read is away, so its partner is reset alone.
test "wherever an aid leaves, a reset does just what it says, and a second adds nothing to one saved"
    with scenarios {
  set_time_limit(120s)
  with_fiddled_aids(() => {
    (lost, other) = each(("left", "right"), ("right", "left"))
    before = succeed("status")
    done = run_losing([lost], each(1..=last_operation), "reset")
    bring_back(lost)
    if done.stdout.starts_with("Saved change 6") {
      expect done.exit_code == 0
      expect succeed("reset").ends_with("Nothing needed changing.\n{after_reset}")
    } else if done.stdout.starts_with("Adjusted the {other} aid alone") {
      expect done.exit_code == 0 and succeed("-q status") == after_reset_alone(before, other)
    } else {
      expect done.exit_code == 1 and succeed("-q status") == before
    }
  })
}

test "whatever fault hits a reset, it's all there or not at all, and its exit code is true"
    with scenarios {
  set_time_limit(120s)
  with_fiddled_aids(() => {
    before = succeed("status")
    done = simulate(() => run_command("reset"))
    scenarios.power_loss()
    after = succeed("-q status")
    alone = ["left", "right"].first_where(side => after == after_reset_alone(before, side))
    expect after == before or after == after_reset or alone is not none
    if done.exit_code == 1 { expect after == before }
    if done.exit_code == 0 {
      said = alone.map(side => "Adjusted the {side} aid alone") else "Saved change 6"
      expect after != before and done.stdout.starts_with(said)
    }
  })
}

test "whatever fault hits a reset on one aid, it's all there or not at all" with scenarios {
  with_fiddled_aids(() => check_all_or_nothing("--left nowhere reset", reads: ["-q programs"]))
}

test "a reset and another command at once act as if one ran after the other" with scenarios {
  set_time_limit(120s)
  first = each("-q reset", "-q --right nowhere reset")
  second = each("-q reset", "-q set --program music --left-ceiling 5", "-q --left nowhere louder 3")
  with_fiddled_aids(() => check_concurrent(first, second, reads: ["-q programs"]))
}

test "a reset on one aid cancels its steps, and leaves the other ear alone" with scenarios {
  with_blank_aids(() => {
    succeed_all([
      "pair --left-ceiling 12 --right-ceiling 10",
      "set --left-volume 7 --right-volume 7 --right-tone soft",
      "--right nowhere louder 3",
      "--right nowhere set --left-tone bright",
    ])
    expect succeed("--right nowhere reset") == """
      Adjusted the left aid alone (volume from 10 to 6, tone from bright to neutral).
      left:  {everyday}; volume 6 of 12, tone neutral
      right: away ("nowhere": no such file or folder)

      """
    expect succeed("--right nowhere reset").starts_with("Nothing needed changing.\nleft:")
    expect succeed("-q status") == """
      left:  {everyday}; volume 6 of 12, tone neutral
      right: {everyday}; volume 7 of 10, tone soft

      """
  })
}

test "a reset on one aid cancels steps that had brought the ear to its starting volume"
    with scenarios {
  with_paired_aids(() => {
    succeed_all(["quieter 2", "--left nowhere louder 2"])
    expect succeed("--left nowhere reset")
      .starts_with("The right aid stays at volume 4, tone neutral.\nleft:")
    expect succeed("-q status") == """
      left:  {everyday}; volume 4 of 12, tone neutral
      right: {everyday}; volume 4 of 8, tone neutral

      """
  })
}

test "a reset on one aid keeps the microphone and noise reduction that its partner runs"
    with scenarios {
  with_fiddled_aids(() => {
    succeed_all(["--right nowhere reset"])
    ears = """
      left:  conversation program, microphone front, noise reduction strong; volume 6 of 13, tone neutral
      right: conversation program, microphone front, noise reduction strong; volume 2 of 9, tone bright

      """
    expect succeed("-q --right nowhere status").lines()[0] == ears.lines()[0]
    expect succeed("-q status") == ears
    expect succeed("-q reset") == after_reset
  })
}

test "a reset on one aid says what needs both aids, and not that nothing needed changing"
    with scenarios {
  with_paired_aids(() => {
    succeed_all(["set --left-volume 9 {each("--microphone back", "--noise-reduction off")}"])
    undone = "The microphone and noise reduction have to match in both ears, "
      + "so resetting them needs both aids.\n"
    expect succeed("--right nowhere reset")
      .starts_with("Adjusted the left aid alone (volume from 9 to 6).\n{undone}left:")
    expect succeed("--right nowhere reset").starts_with("{undone}left:")
  })
}

test "with no working aid, `reset` fails as `set` does" with scenarios {
  with_paired_aids(() => {
    expect run_command("-q --left nowhere --right gone reset") == CommandResult {
      exit_code: 1,
      stdout: """
        left:  away ("nowhere": no such file or folder)
        right: away ("gone": no such file or folder)

        """,
      stderr: "twoears: there's no working aid in either folder\n",
    }

    damage("left")
    expect run_command("--right nowhere reset")
      == run_command("--right nowhere set --left-volume 0")
  })
}
