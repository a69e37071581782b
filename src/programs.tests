// Each program comes back as it was left.
import server/scenarios
import ./scenes { everyday, refusal, succeed, with_paired_aids }

const restaurant = "set --program conversation --microphone front --noise-reduction strong "
  + "--left-volume 11 --right-tone bright"

const conversation = "conversation program, microphone front, noise reduction strong"

test "a switch brings a program back in both ears, as one change" with scenarios {
  with_paired_aids(() => {
    at_table = succeed("-q {restaurant}")
    expect at_table == """
      left:  {conversation}; volume 11 of 12, tone neutral
      right: {conversation}; volume 4 of 8, tone bright

      """
    expect succeed("set --program everyday") == """
      Saved change 3 (program from conversation to everyday, microphone from front to surround, noise reduction from strong to mild, left volume from 11 to 6, right tone from bright to neutral).
      left:  {everyday}; volume 6 of 12, tone neutral
      right: {everyday}; volume 4 of 8, tone neutral

      """
    for command in ["louder 2", "set --microphone back --left-tone soft"] { _ = succeed(command) }
    expect succeed("-q set --program conversation") == at_table
  })
}

test "a program that hasn't been used starts as a copy of the one being left" with scenarios {
  with_paired_aids(() => {
    at_table = succeed("-q {restaurant}")
    expect succeed("-q set --program music") == at_table.replace("conversation", "music")
  })
}

test "a lowered ceiling takes a program down for good, even as it's left or brought back"
    with scenarios {
  with_paired_aids(() => {
    at_table = succeed("-q {restaurant}")
    commands: List<Str> = each(
      ["--program everyday", "--left-ceiling 7"],
      ["--program everyday --left-ceiling 7"],
      ["--program everyday", "--program conversation --left-ceiling 7", "--program everyday"],
    )

    for options in commands { _ = succeed("set {options}") }
    expect succeed("-q set --program conversation --left-ceiling 12")
      == at_table.replace("11 of 12", "7 of 12")
  })
}

test "a solo adjustment is merged before a switch, which an aid can't make alone" with scenarios {
  with_paired_aids(() => {
    at_table = succeed("-q {restaurant}")
    _ = succeed("set --program everyday")
    _ = succeed("--right nowhere louder 2")
    expect refusal("--right nowhere set --program conversation").starts_with("that needs both aids")
    expect succeed("-q set --program conversation") == at_table
    expect succeed("-q set --program everyday") == """
      left:  {everyday}; volume 8 of 12, tone neutral
      right: {everyday}; volume 6 of 8, tone neutral

      """
  })
}
