// Each program comes back as it was left.
import crc
import server/scenarios { remove_file, run_command, write_file }
import ./cuts { Stop, last_operation, run_stopped }
import ./scenes {
  aid_file, damage, everyday, file_of, refusal, succeed, succeed_all, with_blank_aids,
  with_paired_aids,
}

const restaurant = "set --program conversation --microphone front --noise-reduction strong "
  + "--left-volume 11 --right-tone bright"

const conversation = "conversation program, microphone front, noise reduction strong"

test "a switch brings a program back in both ears, as one change" with scenarios {
  with_paired_aids(() => {
    at_table = succeed("-q {restaurant}")
    expect at_table == """
      left:  {conversation}; volume 11 of 12, tone neutral
      right: {conversation}; volume 4 of 8, tone bright

      """
    expect succeed("set --program everyday") == """
      Saved change 3 (program from conversation to everyday, microphone from front to surround, noise reduction from strong to mild, left volume from 11 to 6, right tone from bright to neutral).
      left:  {everyday}; volume 6 of 12, tone neutral
      right: {everyday}; volume 4 of 8, tone neutral

      """
    succeed_all(["louder 2", "set --microphone back --left-tone soft"])
    expect succeed("-q set --program conversation") == at_table
  })
}

test "a program that hasn't been used starts as a copy of the one being left" with scenarios {
  with_paired_aids(() => {
    at_table = succeed("-q {restaurant}")
    expect succeed("-q set --program music") == at_table.replace("conversation", "music")
  })
}

test "a lowered ceiling takes a program down for good, even as it's left or brought back"
    with scenarios {
  with_paired_aids(() => {
    at_table = succeed("-q {restaurant}")
    commands: List<Str> = each(
      ["--program everyday", "--left-ceiling 7"],
      ["--program everyday --left-ceiling 7"],
      ["--program everyday", "--program conversation --left-ceiling 7", "--program everyday"],
    )

    for options in commands { _ = succeed("set {options}") }
    expect succeed("-q set --program conversation --left-ceiling 12")
      == at_table.replace("11 of 12", "7 of 12")
  })
}

test "a set names each program that it turns down, apart from the one that then runs"
    with scenarios {
  with_paired_aids(() => {
    succeed_all([restaurant, "set --program music --right-volume 8", "set --program outdoors"])
    _ = succeed("louder")
    report = succeed("set --program music --left-ceiling 7 --right-ceiling 5")
    expect report.lines().first_items(3) == [
      "Saved change 6 (program from outdoors to music, left ceiling from 12 to 7, left volume from 12 to 7, right ceiling from 8 to 5, right volume from 8 to 5).",
      "The lower ceiling turns the conversation program down (left volume from 11 to 7).",
      "The lower ceiling turns the outdoors program down (left volume from 12 to 7, right volume from 8 to 5).",
    ]
    expect not report.contains("everyday")
    expect succeed("history").contains(report.lines()[1])
  })
}

test "a solo adjustment is merged before a switch, which an aid can't make alone" with scenarios {
  with_paired_aids(() => {
    at_table = succeed("-q {restaurant}")
    _ = succeed("set --program everyday")
    _ = succeed("--right nowhere louder 2")
    expect refusal("--right nowhere set --program conversation").starts_with("that needs both aids")
    expect succeed("-q set --program conversation") == at_table
    expect succeed("-q set --program everyday") == """
      left:  {everyday}; volume 8 of 12, tone neutral
      right: {everyday}; volume 6 of 8, tone neutral

      """
  })
}

// These write a file as it was before programs were kept, with ' for ". An ear is its volume and
// its ceiling.
fn old_settings(program: Str, left: (Int, Int), right: (Int, Int)) -> Text {
  paired = "\{'program': '{program}', 'microphone': 'surround', 'noise_reduction': 'mild'}"
  "\{'paired': {paired}, 'left': {old_ear(left)}, 'right': {old_ear(right)}}"
}

fn old_ear(ear: (Int, Int)) -> Text {
  "\{'ceiling': {ear.1}, 'volume': {ear.0}, 'tone': 'neutral'}"
}

fn old_version(number: Int, settings: Str, solo: Str = "\{'steps': 0}") -> Text {
  "\{'agreed': \{'number': {number}, 'settings': {settings}}, 'solo': {solo}}"
}

fn store_old(side: Str, current: Str, staged: Str? = none) {
  doubt = staged.map(next => ", 'staged': {next}") else ""
  held = "\{'side': '{side}', 'current': {current}{doubt}}"
  body = "\{'pair_id': 'a', 'aid': {held}, 'history': []}\n".replace("'", `"`)
  write_file(aid_file(side), "twoears crc32 {Int(crc.crc32(0, body)).hex(8)}\n{body}")
}

fn store_old_pair() {
  for side in ["left", "right"] {
    store_old(side, old_version(1, old_settings("everyday", (6, 12), (4, 8))))
  }
}

// The list of a pair that has used only everyday.
fn only_everyday(left: Int, right: Int) -> Text {
  """
    everyday (running): microphone surround, noise reduction mild; left volume {left}, tone neutral; right volume {right}, tone neutral
    conversation: not used yet
    music: not used yet
    outdoors: not used yet

    """
}

test "a new pair has used only everyday" with scenarios {
  with_paired_aids(() => { expect succeed("programs") == only_everyday(6, 4) })
}

test "a pair that was already fitted lists each program as it was left" with scenarios {
  with_blank_aids(() => {
    store_old_pair()
    succeed_all([restaurant, "set --program everyday", "--right nowhere louder 2"])
    expect succeed("-q --right nowhere programs") == """
      everyday (running): microphone surround, noise reduction mild; left volume 8, tone neutral; right volume 4, tone neutral
      conversation: microphone front, noise reduction strong; left volume 11, tone neutral; right volume 4, tone bright
      music: not used yet
      outdoors: not used yet

      """
    expect succeed("-q set --program music --noise-reduction off --left-ceiling 7") == """
      left:  music program, microphone surround, noise reduction off; volume 7 of 7, tone neutral
      right: music program, microphone surround, noise reduction off; volume 6 of 8, tone neutral

      """
    expect succeed("-q programs") == """
      everyday: microphone surround, noise reduction mild; left volume 7, tone neutral; right volume 6, tone neutral
      conversation: microphone front, noise reduction strong; left volume 7, tone neutral; right volume 4, tone bright
      music (running): microphone surround, noise reduction off; left volume 7, tone neutral; right volume 6, tone neutral
      outdoors: not used yet

      """
  })
}

test "adjusting an aid with an older file alone doesn't make the memories differ" with scenarios {
  with_blank_aids(() => {
    store_old_pair()
    _ = succeed("--right nowhere louder 2")
    expect succeed("programs")
      == """
        While alone, the left aid's volume went to 8.
        The right aid follows it 2 steps up.
        Saved change 2 (left volume from 6 to 8, right volume from 4 to 6).

        """
        + only_everyday(8, 6)
  })
}

test "a standalone aid lists what it committed, and an undone switch leaves no program behind"
    with scenarios {
  with_blank_aids(() => {
    (before, solo) = (old_settings("everyday", (10, 20), (10, 20)), `{"volume": 12, "steps": 8}`)
    switched = old_settings("music", (4, 20), (4, 20))
    store_old("left", old_version(1, before, solo), old_version(2, switched, solo))
    store_old("right", old_version(1, before))
    expect succeed("-q --right nowhere programs") == only_everyday(12, 10).replace(" (running)", "")
    expect succeed("-q programs") == only_everyday(12, 12)
  })
}

test "with no working aid, `programs` fails as `history` does" with scenarios {
  with_paired_aids(() => {
    damage("left")
    expect refusal("--right nowhere programs") == "there's no working aid in either folder"
    expect run_command("--right nowhere programs") == run_command("--right nowhere history")
  })
}

test "an old copy that was on another program takes its partner's record of its tone"
    with scenarios {
  with_blank_aids(() => {
    soft =
      old_settings("everyday", (9, 12), (4, 8)).replace("9, 'tone': 'neutral'", "9, 'tone': 'soft'")
    bright = old_settings("music", (11, 12), (7, 8))
      .replace("11, 'tone': 'neutral'", "11, 'tone': 'bright'")
      .replace("mild", "off")
    store_old(
      "left",
      old_version(2, soft, each("\{'steps': 0}", "\{'steps': 0, 'tone': 'neutral'}")),
    )
    store_old("right", old_version(4, bright))
    report = succeed("status")
    expect report.contains(
      "The left aid was on another program, so it takes tone bright, which its partner remembers.\n"
    )
    expect report.ends_with("""
      left:  music program, microphone surround, noise reduction off; volume 9 of 12, tone bright
      right: music program, microphone surround, noise reduction off; volume 7 of 8, tone neutral

      """)
    expect succeed("programs").starts_with("everyday: not used yet\n")
  })
}

test "an old copy on the same program keeps its tone, and its lower ceiling takes the others down"
    with scenarios {
  with_paired_aids(() => {
    _ = succeed("set --left-ceiling 7 --left-tone soft")
    backup = file_of("left")
    _ = succeed("set --left-ceiling 12 --left-tone neutral")
    succeed_all([restaurant, "set --program everyday"])
    write_file(aid_file("left"), backup)
    expect succeed("status").contains("turns the conversation program down")
    expect succeed("-q programs") == """
      everyday (running): microphone surround, noise reduction mild; left volume 6, tone soft; right volume 4, tone neutral
      conversation: microphone front, noise reduction strong; left volume 7, tone neutral; right volume 4, tone bright
      music: not used yet
      outdoors: not used yet

      """
  })
}

test "a switch whose outcome is unknown keeps the program that it left, even from an old file"
    with scenarios {
  with_blank_aids(() => {
    before = old_version(1, old_settings("everyday", (6, 12), (4, 8)))
    store_old("right", before, old_version(2, old_settings("music", (5, 5), (7, 8))))
    _ = succeed("quieter")
    if each(true, false) {
      write_file(aid_file("left"), "twoears crc")
    } else {
      _ = succeed("pair --left-ceiling 5 --right-ceiling 8")
    }

    expect succeed("-q programs") == """
      everyday: microphone surround, noise reduction mild; left volume 5, tone neutral; right volume 4, tone neutral
      conversation: not used yet
      music (running): microphone surround, noise reduction mild; left volume 4, tone neutral; right volume 3, tone neutral
      outdoors: not used yet

      """
  })
}

test "a rebuilt or new aid gets every program" with scenarios {
  with_paired_aids(() => {
    succeed_all([restaurant, "set --program music --right-volume 1"])
    before = succeed("programs")
    (mending, is_blank) =
      each(("status", false), ("pair --left-ceiling 12 --right-ceiling 8", true))
    if is_blank { remove_file(aid_file("left")) } else { damage("left") }
    _ = succeed(mending)
    expect succeed("--right nowhere programs") == before
  })
}

test "wherever a switch is cut off, a solo adjustment goes to the program that's settled on"
    with scenarios {
  set_time_limit(120s)
  with_paired_aids(() => {
    _ = succeed(restaurant)
    switch = "set --program everyday --left-ceiling 7"
    (code, _) = run_stopped(switch, each(Stop.all), each(1..=last_operation))
    _ = succeed("--left nowhere set --right-volume 1 --right-tone soft")
    saved = """
      everyday (running): microphone surround, noise reduction mild; left volume 6, tone neutral; right volume 1, tone soft
      conversation: microphone front, noise reduction strong; left volume 7, tone neutral; right volume 4, tone bright
      music: not used yet
      outdoors: not used yet

      """
    undone = """
      everyday: microphone surround, noise reduction mild; left volume 6, tone neutral; right volume 4, tone neutral
      conversation (running): microphone front, noise reduction strong; left volume 11, tone neutral; right volume 1, tone soft
      music: not used yet
      outdoors: not used yet

      """
    after = succeed("-q programs")
    expect (after == saved and code != 1) or (after == undone and code != 0)
    for side in ["left", "right"] { expect succeed("--{side} nowhere programs") == after }
  })
}

test "a change that an earlier version staged is still finished, with its one line" with scenarios {
  with_blank_aids(() => {
    before = old_version(1, old_settings("everyday", (6, 12), (4, 8)))
    staged = old_version(2, old_settings("everyday", (4, 4), (4, 8)))
    for side in ["left", "right"] { store_old(side, before, staged) }
    expect succeed("status").starts_with(
      "Finished change 2 (left ceiling from 12 to 4, left volume from 6 to 4), "
        + "since both aids had staged it.\nleft:"
    )
  })
}
