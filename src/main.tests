// What each command does and prints.
import crc
import server/scenarios { read_file, run_command, write_file }
import ./scenes {
  aid_file, damage, everyday, file_of, files, files_in, make_folder, pair_command, pair_strangers,
  refusal, succeed, take_away, with_blank_aids, with_paired_aids,
}

test "pairing fits both aids" with scenarios {
  with_blank_aids(() => {
    expect succeed(pair_command) == """
      Paired the two aids.
      left:  {everyday}; volume 6 of 12, tone neutral
      right: {everyday}; volume 4 of 8, tone neutral

      """
  })
}

test "pairing needs both folders, and doesn't replace a pair" with scenarios {
  with_blank_aids(() => {
    expect refusal("--right nowhere {pair_command}")
      == "pairing needs both folders, each blank or with a readable aid"
    expect files() == [none, none]
    _ = succeed(pair_command)
    expect refusal("pair --left-ceiling 20 --right-ceiling 20") == "these aids are already paired"
  })
}

test "an aid that's alone keeps its program" with scenarios {
  with_paired_aids(() => {
    take_away("left")
    expect succeed("status") == """
      left:  away ("left": no such file or folder)
      right: {everyday}; volume 4 of 8, tone neutral

      """
    take_away("right")
    expect refusal("status") == "there's no working aid in either folder"
  })
}

test "an empty mount point is an aid that's away, and isn't written to" with scenarios {
  with_paired_aids(() => {
    take_away("right")
    make_folder("right")
    expect succeed("status").ends_with("right: away (its folder holds no aid)\n")
    expect read_file("right/twoears.aid") is none
  })
}

test "aids that don't belong together, or where they are, are refused" with scenarios {
  with_paired_aids(() => {
    pair_strangers(12, 8)
    before = files()
    expect refusal("--right other-right status") == "these two aids belong to different pairs"
    expect refusal("--left right --right left status")
      == "the folder for the left aid holds a right aid"
    expect refusal("--right other-left status") == "the folder for the right aid holds a left aid"
    expect refusal("--right ./left/ status") == "the two aids can't share a folder"
    expect files() == before
  })
}

test "no command writes to a stranger's aid or a misplaced one, even with a merge waiting"
    with scenarios {
  with_paired_aids(() => {
    pair_strangers(12, 8)
    _ = succeed("--left nowhere --right other-right louder")
    _ = succeed("--right nowhere quieter")
    make_folder("blank")

    places = each(
      "--right other-right",
      "--left other-left",
      "--left right --right left",
      "--right other-left",
      "--left right --right nowhere",
      "--left right --right blank",
      "--left blank --right left",
    )

    folders: List<Str> = ["left", "right", "other-left", "other-right", "blank"]
    before = files_in(folders)
    _ = refusal(
      "{places} {each("status", "programs", "history", "louder", "reset", "set --program music", pair_command)}"
    )
    expect files_in(folders) == before
  })
}

test "a number that's off the scale is a usage error" with scenarios {
  with_blank_aids(() => {
    expect run_command("pair --left-ceiling 21 --right-ceiling 8").exit_code == 2
  })
}

test "a change reaches both aids" with scenarios {
  with_paired_aids(() => {
    expect succeed("set --program music --microphone front --noise-reduction off --right-tone soft")
      == """
        Saved change 2 (program from everyday to music, microphone from surround to front, noise reduction from mild to off, right tone from neutral to soft).
        left:  music program, microphone front, noise reduction off; volume 6 of 12, tone neutral
        right: music program, microphone front, noise reduction off; volume 4 of 8, tone soft

        """
    expect succeed("set --program music").starts_with("Nothing needed changing.\n")
  })
}

test "each ear has its own volume and ceiling" with scenarios {
  with_paired_aids(() => {
    expect succeed("louder 5")
      .starts_with("Saved change 2 (left volume from 6 to 11, right volume from 4 to 8).")
    expect succeed("quieter")
      .starts_with("Saved change 3 (left volume from 11 to 10, right volume from 8 to 7).")
    expect succeed(
      "-q set --left-ceiling 9 --left-tone bright --right-ceiling 15 --right-volume 14"
    ) == """
      left:  {everyday}; volume 9 of 9, tone bright
      right: {everyday}; volume 14 of 15, tone neutral

      """
    before = files()
    expect refusal("set --program music --left-volume 10") == "the left ear's ceiling is 9"
    expect files() == before
  })
}

test "a request that isn't safe alone is refused whole" with scenarios {
  with_paired_aids(() => {
    before = files()
    expect refusal("--right nowhere set --left-volume 2 --microphone front")
      == "that needs both aids, because the program, microphone and noise reduction have to match in both ears"
    expect refusal("--right nowhere set --left-ceiling 20")
      == "that needs both aids, because each aid keeps a copy of both ceilings"
    expect refusal("--left nowhere set --left-tone soft")
      == "that needs both aids, because that setting belongs to the other ear"
    expect refusal("--left nowhere set --right-volume 9") == "the right ear's ceiling is 8"
    expect refusal("--left nowhere --right gone louder")
      == "there's no working aid in either folder"
    expect files() == before
  })
}

test "a damaged aid runs standalone at the lowest volume, until its partner rebuilds it"
    with scenarios {
  with_paired_aids(() => {
    (side, other) = each(("left", "right"), ("right", "left"))
    latest = succeed("-q set --microphone back --left-ceiling 7 --right-ceiling 5")
    write_file(aid_file(side), file_of(side).replace("back", "front"))

    alone = run_command("--{other} nowhere louder")
    expect alone.exit_code == 1
      and alone.stdout.contains(
        "standalone program, microphone surround, noise reduction off; volume 0,"
      )
    expect succeed("status")
      == "Rebuilt the {side} aid's damaged memory from its partner. Anything adjusted on it alone is lost.\n{latest}"
  })
}

test "a stranger's damaged aid isn't rebuilt with my ceiling" with scenarios {
  with_paired_aids(() => {
    pair_strangers(3, 2)
    damage("other-right")
    expect refusal("--right other-right status")
      == "the right folder's aid is damaged, and isn't the left aid's partner. "
        + "Its own partner can rebuild it, or `pair` can overwrite it"
    expect succeed("--left other-left --right other-right status")
      .ends_with("right: {everyday}; volume 1 of 2, tone neutral\n")
  })
}

test "a stranger's damaged aid joins only by pairing, with the pair's own ceilings" with scenarios {
  with_paired_aids(() => {
    pair_strangers(3, 2)
    damage("other-right")
    before = file_of("other-right")
    expect refusal("--right other-right pair --left-ceiling 12 --right-ceiling 2")
      .starts_with("a new aid joins with the pair's own ceilings")
    expect file_of("other-right") == before
    expect succeed("--right other-right {pair_command}").starts_with("Paired a new right aid")
  })
}

test "a file from a later version is left alone" with scenarios {
  with_paired_aids(() => {
    body = `{"version":2}`
    file = "twoears crc32 {Int(crc.crc32(0, body)).hex(8)}\n{body}"
    write_file("left/twoears.aid", file)
    expect succeed("-q louder").starts_with("left:  away (this version can't read its file)\n")
    expect refusal(pair_command) == "pairing needs both folders, each blank or with a readable aid"
    expect read_file("left/twoears.aid") == file
  })
}

test "a blank aid replaces a lost one, under the same ceiling" with scenarios {
  with_paired_aids(() => {
    latest = succeed("-q set --program music")
    take_away("left")
    make_folder("left")
    expect refusal("pair --left-ceiling 20 --right-ceiling 8")
      == "a new aid joins with the pair's own ceilings, 12 on the left and 8 on the right"
    expect succeed(pair_command) == "Paired a new left aid with the right aid.\n{latest}"
  })
}

test "the history keeps an explanation that nobody read" with scenarios {
  with_paired_aids(() => {
    _ = succeed("--right nowhere quieter")
    _ = succeed("-q status")
    lines = succeed("--left nowhere history").lines().map(line => copy line)
    expect lines[0] == "The right aid remembers:"
    expect lines[1..].map(line => copy line["  2027-03-01T09:00:00.000Z  ".size..]) == [
      "Paired the two aids.",
      "While alone, the left aid's volume went to 5.",
      "The right aid follows it 1 step down.",
      "Saved change 2 (left volume from 6 to 5, right volume from 4 to 3).",
    ]
    expect succeed("history").contains("Z  Adjusted the left aid alone (volume from 6 to 5).\n")
  })
}
