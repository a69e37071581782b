// Somebody else's aid, or one on the wrong side, isn't written to.
import server/scenarios
import ./scenes {
  damage, everyday, file_of, files, files_in, make_folder, pair_command, pair_strangers, refusal,
  succeed, with_paired_aids,
}

test "aids that don't belong together, or where they are, are refused" with scenarios {
  with_paired_aids(() => {
    pair_strangers(12, 8)
    before = files()
    expect refusal("--right other-right status") == "these two aids belong to different pairs"
    expect refusal("--left right --right left status")
      == "the folder for the left aid holds a right aid"
    expect refusal("--right other-left status") == "the folder for the right aid holds a left aid"
    expect refusal("--right ./left/ status") == "the two aids can't share a folder"
    expect files() == before
  })
}

test "no command writes to a stranger's aid or a misplaced one, even with a merge waiting"
    with scenarios {
  with_paired_aids(() => {
    pair_strangers(12, 8)
    _ = succeed("--left nowhere --right other-right louder")
    _ = succeed("--right nowhere quieter")
    make_folder("blank")

    places = each(
      "--right other-right",
      "--left other-left",
      "--left right --right left",
      "--right other-left",
      "--left right --right nowhere",
      "--left right --right blank",
      "--left blank --right left",
    )

    folders: List<Str> = ["left", "right", "other-left", "other-right", "blank"]
    before = files_in(folders)
    _ = refusal(
      "{places} {each("status", "programs", "history", "louder", "reset", "set --program music", pair_command)}"
    )
    expect files_in(folders) == before
  })
}

test "a stranger's damaged aid isn't rebuilt with my ceiling" with scenarios {
  with_paired_aids(() => {
    pair_strangers(3, 2)
    damage("other-right")
    expect refusal("--right other-right status")
      == "the right folder's aid is damaged, and isn't the left aid's partner. "
        + "Its own partner can rebuild it, or `pair` can overwrite it"
    expect succeed("--left other-left --right other-right status")
      .ends_with("right: {everyday}; volume 1 of 2, tone neutral\n")
  })
}

test "a stranger's damaged aid joins only by pairing, with the pair's own ceilings" with scenarios {
  with_paired_aids(() => {
    pair_strangers(3, 2)
    damage("other-right")
    before = file_of("other-right")
    expect refusal("--right other-right pair --left-ceiling 12 --right-ceiling 2")
      .starts_with("a new aid joins with the pair's own ceilings")
    expect file_of("other-right") == before
    expect succeed("--right other-right {pair_command}").starts_with("Paired a new right aid")
  })
}
