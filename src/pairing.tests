// `pair` fits two blank aids, or joins a blank one to a fitted one.
import server/scenarios { run_command }
import ./cuts { Stop, last_save_operation, run_stopped }
import ./scenes {
  damage, everyday, files, make_folder, pair_command, refusal, succeed, take_away, with_blank_aids,
  with_paired_aids,
}

test "pairing fits both aids" with scenarios {
  with_blank_aids(() => {
    expect succeed(pair_command) == """
      Paired the two aids.
      left:  {everyday}; volume 6 of 12, tone neutral
      right: {everyday}; volume 4 of 8, tone neutral

      """
  })
}

test "pairing needs both folders, and doesn't replace a pair" with scenarios {
  with_blank_aids(() => {
    expect refusal("--right nowhere {pair_command}")
      == "pairing needs both folders, each blank or with a readable aid"
    expect files() == [none, none]
    _ = succeed(pair_command)
    expect refusal("pair --left-ceiling 20 --right-ceiling 20") == "these aids are already paired"
  })
}

test "a blank aid replaces a lost one, under the same ceiling" with scenarios {
  with_paired_aids(() => {
    latest = succeed("-q set --program music")
    take_away("left")
    make_folder("left")
    expect refusal("pair --left-ceiling 20 --right-ceiling 8")
      == "a new aid joins with the pair's own ceilings, 12 on the left and 8 on the right"
    expect succeed(pair_command) == "Paired a new left aid with the right aid.\n{latest}"
  })
}

test "pairing that was interrupted is finished by running it again" with scenarios {
  with_blank_aids(() => {
    first = simulate(() => run_command(pair_command))
    again = run_command(pair_command)
    expect again.exit_code == 0 or again.stderr == "twoears: these aids are already paired\n"
    if first.exit_code == 0 { expect again.exit_code == 1 }
    status = succeed("status")
    expect status.contains("volume 6 of 12") and status.contains("volume 4 of 8")
  })
}

// The first write gives the left aid a new id, while the right still shows the old one.
test "interrupted pairing of two damaged aids is finished by running it again" with scenarios {
  with_paired_aids(() => {
    for side in ["left", "right"] { damage(side) }
    afresh = "pair --left-ceiling 5 --right-ceiling 3"
    _ = run_stopped(afresh, each(Stop.all), each(1..=last_save_operation))
    again = run_command(afresh)
    expect again.exit_code == 0 or again.stderr == "twoears: these aids are already paired\n"
    status = succeed("status")
    expect status.contains("volume 2 of 5") and status.contains("volume 1 of 3")
  })
}
