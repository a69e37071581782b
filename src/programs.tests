// Each program comes back as it was left.
import server/scenarios { remove_file, run_command }
import ./cuts { Stop, last_operation, run_stopped }
import ./file_versions { old_settings, old_version, store_old }
import ./scenes {
  aid_file, damage, everyday, only_everyday, refusal, restaurant, succeed, succeed_all,
  with_blank_aids, with_paired_aids,
}

const conversation = "conversation program, microphone front, noise reduction strong"

test "a switch brings a program back in both ears, as one change" with scenarios {
  with_paired_aids(() => {
    at_table = succeed("-q {restaurant}")
    expect at_table == """
      left:  {conversation}; volume 11 of 12, tone neutral
      right: {conversation}; volume 4 of 8, tone bright

      """
    expect succeed("set --program everyday") == """
      Saved change 3 (program from conversation to everyday, microphone from front to surround, noise reduction from strong to mild, left volume from 11 to 6, right tone from bright to neutral).
      left:  {everyday}; volume 6 of 12, tone neutral
      right: {everyday}; volume 4 of 8, tone neutral

      """
    succeed_all(["louder 2", "set --microphone back --left-tone soft"])
    expect succeed("-q set --program conversation") == at_table
  })
}

test "a program that hasn't been used starts as a copy of the one being left" with scenarios {
  with_paired_aids(() => {
    at_table = succeed("-q {restaurant}")
    expect succeed("-q set --program music") == at_table.replace("conversation", "music")
  })
}

test "a lowered ceiling takes a program down for good, even as it's left or brought back"
    with scenarios {
  with_paired_aids(() => {
    at_table = succeed("-q {restaurant}")
    commands: List<Str> = each(
      ["--program everyday", "--left-ceiling 7"],
      ["--program everyday --left-ceiling 7"],
      ["--program everyday", "--program conversation --left-ceiling 7", "--program everyday"],
    )

    for options in commands { _ = succeed("set {options}") }
    expect succeed("-q set --program conversation --left-ceiling 12")
      == at_table.replace("11 of 12", "7 of 12")
  })
}

test "a set names each program that it turns down, apart from the one that then runs"
    with scenarios {
  with_paired_aids(() => {
    succeed_all([restaurant, "set --program music --right-volume 8", "set --program outdoors"])
    _ = succeed("louder")
    report = succeed("set --program music --left-ceiling 7 --right-ceiling 5")
    expect report.lines().first_items(3) == [
      "Saved change 6 (program from outdoors to music, left ceiling from 12 to 7, left volume from 12 to 7, right ceiling from 8 to 5, right volume from 8 to 5).",
      "The lower ceiling turns the conversation program down (left volume from 11 to 7).",
      "The lower ceiling turns the outdoors program down (left volume from 12 to 7, right volume from 8 to 5).",
    ]
    expect not report.contains("everyday")
    expect succeed("history").contains(report.lines()[1])
  })
}

test "a solo adjustment is merged before a switch, which an aid can't make alone" with scenarios {
  with_paired_aids(() => {
    at_table = succeed("-q {restaurant}")
    _ = succeed("set --program everyday")
    _ = succeed("--right nowhere louder 2")
    expect refusal("--right nowhere set --program conversation").starts_with("that needs both aids")
    expect succeed("-q set --program conversation") == at_table
    expect succeed("-q set --program everyday") == """
      left:  {everyday}; volume 8 of 12, tone neutral
      right: {everyday}; volume 6 of 8, tone neutral

      """
  })
}

test "a new pair has used only everyday" with scenarios {
  with_paired_aids(() => { expect succeed("programs") == only_everyday(6, 4) })
}

test "a standalone aid lists what it committed, and an undone switch leaves no program behind"
    with scenarios {
  with_blank_aids(() => {
    (before, solo) = (old_settings("everyday", (10, 20), (10, 20)), `{"volume": 12, "steps": 8}`)
    switched = old_settings("music", (4, 20), (4, 20))
    store_old("left", old_version(1, before, solo), old_version(2, switched, solo))
    store_old("right", old_version(1, before))
    expect succeed("-q --right nowhere programs") == only_everyday(12, 10).replace(" (running)", "")
    expect succeed("-q programs") == only_everyday(12, 12)
  })
}

test "with no working aid, `programs` fails as `history` does" with scenarios {
  with_paired_aids(() => {
    damage("left")
    expect refusal("--right nowhere programs") == "there's no working aid in either folder"
    expect run_command("--right nowhere programs") == run_command("--right nowhere history")
  })
}

test "a rebuilt or new aid gets every program" with scenarios {
  with_paired_aids(() => {
    succeed_all([restaurant, "set --program music --right-volume 1"])
    before = succeed("programs")
    (mending, is_blank) =
      each(("status", false), ("pair --left-ceiling 12 --right-ceiling 8", true))
    if is_blank { remove_file(aid_file("left")) } else { damage("left") }
    _ = succeed(mending)
    expect succeed("--right nowhere programs") == before
  })
}

test "wherever a switch is cut off, a solo adjustment goes to the program that's settled on"
    with scenarios {
  set_time_limit(120s)
  with_paired_aids(() => {
    _ = succeed(restaurant)
    switch = "set --program everyday --left-ceiling 7"
    (code, _) = run_stopped(switch, each(Stop.all), each(1..=last_operation))
    _ = succeed("--left nowhere set --right-volume 1 --right-tone soft")
    saved = """
      everyday (running): microphone surround, noise reduction mild; left volume 6, tone neutral; right volume 1, tone soft
      conversation: microphone front, noise reduction strong; left volume 7, tone neutral; right volume 4, tone bright
      music: not used yet
      outdoors: not used yet

      """
    undone = """
      everyday: microphone surround, noise reduction mild; left volume 6, tone neutral; right volume 4, tone neutral
      conversation (running): microphone front, noise reduction strong; left volume 11, tone neutral; right volume 1, tone soft
      music: not used yet
      outdoors: not used yet

      """
    after = succeed("-q programs")
    expect (after == saved and code != 1) or (after == undone and code != 0)
    for side in ["left", "right"] { expect succeed("--{side} nowhere programs") == after }
  })
}
