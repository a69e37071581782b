// The command line, and what an ordinary change prints and leaves in the history.
import server/scenarios { run_command }
import ./scenes { ears, everyday, files, refusal, succeed, with_blank_aids, with_paired_aids }

test "a number that's off the scale is a usage error" with scenarios {
  with_blank_aids(() => {
    expect run_command("pair --left-ceiling 21 --right-ceiling 8").exit_code == 2
  })
}

test "a change reaches both aids" with scenarios {
  with_paired_aids(() => {
    expect succeed("set --program music --microphone front --noise-reduction off --right-tone soft")
      == """
        Saved change 2 (program from everyday to music, microphone from surround to front, noise reduction from mild to off, right tone from neutral to soft).
        left:  music program, microphone front, noise reduction off; volume 6 of 12, tone neutral
        right: music program, microphone front, noise reduction off; volume 4 of 8, tone soft

        """
    expect succeed("set --program music").starts_with("Nothing needed changing.\n")
  })
}

test "each ear has its own volume and ceiling" with scenarios {
  with_paired_aids(() => {
    expect succeed("louder 5")
      .starts_with("Saved change 2 (left volume from 6 to 11, right volume from 4 to 8).")
    expect succeed("quieter")
      .starts_with("Saved change 3 (left volume from 11 to 10, right volume from 8 to 7).")
    expect succeed(
      "-q set --left-ceiling 9 --left-tone bright --right-ceiling 15 --right-volume 14"
    ) == """
      left:  {everyday}; volume 9 of 9, tone bright
      right: {everyday}; volume 14 of 15, tone neutral

      """
    before = files()
    expect refusal("set --program music --left-volume 10") == "the left ear's ceiling is 9"
    expect files() == before
  })
}

test "the history keeps an explanation that nobody read" with scenarios {
  with_paired_aids(() => {
    _ = succeed("--right nowhere quieter")
    _ = succeed("-q status")
    lines = succeed("--left nowhere history").lines().map(line => copy line)
    expect lines[0] == "The right aid remembers:"
    expect lines[1..].map(line => copy line["  2027-03-01T09:00:00.000Z  ".size..]) == [
      "Paired the two aids.",
      "While alone, the left aid's volume went to 5.",
      "The right aid follows it 1 step down.",
      "Saved change 2 (left volume from 6 to 5, right volume from 4 to 3).",
    ]
    expect succeed("history").contains("Z  Adjusted the left aid alone (volume from 6 to 5).\n")
  })
}

test "a refused request writes nothing, and still shows each aid that's in its place"
    with scenarios {
  with_blank_aids(() => {
    left = "left:  {everyday}; volume 6 of 13, tone neutral\n"
    both = ears("6 of 13", "0 of 1")
    expect succeed("pair --left-ceiling 13 --right-ceiling 1") == "Paired the two aids.\n{both}"
    (arguments, reason, shown) = each(
      (
        "--right nowhere set --left-volume 2 --microphone front",
        "needs both aids",
        left + "right: away (\"nowhere\": no such file or folder)\n",
      ),
      ("set --program music --right-volume 2", "ceiling is 1", both),
      ("--left right --right left louder", "holds a right aid", ""),
    )

    before = files()
    done = run_command(arguments)
    expect done.exit_code == 1 and done.stderr.contains(reason) and done.stdout == shown
    expect files() == before
  })
}
