// A save whose outcome no partner can show is finished, but leaves no ear louder than it was.
import server/scenarios { read_file, run_command, set_disk_fault, write_file }
import ./cuts { Stop, last_operation, run_stopped }
import ./pair { Pair }
import ./samples { fitted, staging }
import ./scenes { aid_file, ears, refusal, store, succeed, with_blank_aids }
import ./settings { Choices, EarChoices, Settings, Side }

const right_to_the_top = Choices { right: EarChoices { ceiling: 20, volume: 20 } }

test "a ceiling that wasn't saved doesn't take effect when the partner is damaged" with scenarios {
  with_blank_aids(() => {
    store(staging(fitted(), :set(right_to_the_top)).right)
    write_file(aid_file("left"), "twoears crc")
    expect succeed("status")
      == """
        The outcome of change 2 (right ceiling from 8 to 20, right volume from 4 to 20) was unknown, so the right aid finished it with each ear's lower ceiling and volume.
        Rebuilt the left aid's damaged memory from its partner. Anything adjusted on it alone is lost.

        """
        + ears("6 of 12", "4 of 8")
  })
}

test "a blank aid joins one that's in doubt under the lower ceilings" with scenarios {
  with_blank_aids(() => {
    choices = Choices {
      program: :music,
      left: EarChoices { ceiling: 5 },
      right: EarChoices { ceiling: 20, volume: 20, tone: :soft },
    }

    store(staging(fitted(), :set(choices)).right)
    before = read_file(aid_file("right"))
    for (left, right) in [(5, 20), (12, 8)] {
      expect refusal("pair --left-ceiling {left} --right-ceiling {right}")
        == "a new aid joins with the pair's own ceilings, 5 on the left and 8 on the right"
    }

    expect read_file(aid_file("right")) == before
    expect succeed("-q pair --left-ceiling 5 --right-ceiling 8") == """
      left:  music program, microphone surround, noise reduction mild; volume 5 of 5, tone neutral
      right: music program, microphone surround, noise reduction mild; volume 4 of 8, tone soft

      """
  })
}

test "a staged change is finished beside a copy from before the last one" with scenarios {
  with_blank_aids(() => {
    first = Pair.new(Settings.new(12, 20))
    second = staging(first, :set(right_to_the_top)).settled()
    store(first.left)
    store(
      staging(second, :set(Choices { program: :outdoors, right: EarChoices { ceiling: 8 } })).right
    )
    report = succeed("status")
    expect report.starts_with("The outcome of change 3 (")
    expect report.ends_with(ears("6 of 12", "8 of 8").replace("everyday", "outdoors"))
  })
}

test "what was adjusted in doubt outlasts the partner's memory" with scenarios {
  with_blank_aids(() => {
    store(staging(fitted(), :set(right_to_the_top)).right)
    _ = succeed("louder 2")
    _ = succeed("set --right-tone soft")
    write_file(aid_file("left"), "")
    expect succeed("-q status")
      == ears("8 of 12", "6 of 8").replace("8, tone neutral", "8, tone soft")
  })
}

// The right ear's two possible volumes are the one that it had, and the one that follows the left.
test "a merge whose outcome is lost keeps the solo volume, but not the other ear's rise"
    with scenarios {
  with_blank_aids(() => {
    (steps, left, right) = each((2, "8 of 12", "4 of 8"), (-2, "4 of 12", "2 of 8"))
    apart = Pair { ..fitted(), left: fitted().left.adjusted(:step(steps)) }
    store(apart.staging(Settings.new(12, 8).changed(:step(steps))).left)
    write_file(aid_file("right"), "")
    expect succeed("-q status") == ears(left, right)
  })
}

table Loss | command: Str {
  damaged  | "-q status"
  blank    | "-q pair --left-ceiling 10 --right-ceiling 8"
  old_copy | "-q status"
}

test "wherever recovery from a lost outcome is cut off, the next one comes to the same"
    with scenarios {
  set_time_limit(120s)
  with_blank_aids(() => {
    (side, loss) = (each(Side.all), each(Loss.all))
    choices = Choices {
      program: :music,
      left: EarChoices { ceiling: 10, volume: 9 },
      right: EarChoices { ceiling: 20, volume: 2 },
    }

    staged = staging(staging(fitted(), :step(-1)).settled(), :set(choices))
    store(staged.aid(side.other()).adjusted(:step(-1)))
    match loss {
      :damaged => write_file(aid_file(side.name), "")
      :blank => {}
      :old_copy => store(fitted().aid(side))
    }

    _ = run_stopped(loss.command, each(Stop.all), each(1..=last_operation))
    _ = run_command(loss.command)

    // The lower volumes are 5 and 2. An old copy doesn't follow its partner's step down.
    expected = match (loss, side) {
      (:old_copy, :left) => ears("5 of 10", "1 of 8")
      (:old_copy, :right) => ears("4 of 10", "2 of 8")
      else => ears("4 of 10", "1 of 8")
    }

    expect succeed("-q status") == expected.replace("everyday", "music")
  })
}

test "an aid that's lost before it's told isn't said to have finished the change" with scenarios {
  with_blank_aids(() => {
    store(staging(fitted(), :set(right_to_the_top)).right)
    write_file(aid_file("left"), "")
    set_disk_fault(:full)
    report = run_command("status").stdout
    expect report.starts_with("The right aid was lost during recovery, so it may still be unsure")
    expect not report.contains("finished") and not report.contains("Rebuilt")
  })
}
