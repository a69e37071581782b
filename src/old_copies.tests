// An aid that comes back from an old backup, so that the two memories don't match.
import server/scenarios { write_file }
import ./file_versions { old_settings, old_version, store_old }
import ./merge
import ./pair { Pair }
import ./samples { fitted, merged_volumes, staging }
import ./scenes {
  aid_file, ears, file_of, restaurant, store, succeed, succeed_all, with_blank_aids,
  with_paired_aids,
}
import ./settings { Choices, EarChoices }

test "an aid that's restored from a backup catches up" with scenarios {
  with_paired_aids(() => {
    side = each("left", "right")
    backup = file_of(side)
    latest = succeed("-q set --program outdoors --left-ceiling 7 --right-ceiling 5")
    write_file(aid_file(side), backup)
    recovery = succeed("status")
    expect recovery.starts_with("The aids' memories don't match") and recovery.ends_with(latest)
  })
}

test "an old copy gets the later paired settings and the lower ceiling, and its steps are dropped" {
  choices = Choices { program: :music, left: EarChoices { ceiling: 5 } }
  later = staging(fitted(), :set(choices)).settled()
  pair = Pair { left: fitted().left.adjusted(:step(3)), right: later.right }
  expect merge.settings(pair) == later.right.current.agreed.settings
}

test "of two memories with the same change number, the right one is turned down" {
  (louder, quieter) =
    (staging(fitted(), :step(2)).settled(), staging(fitted(), :step(-2)).settled())
  expect merged_volumes(Pair { left: quieter.left, right: louder.right }) == (4, 2)
  expect merged_volumes(Pair { left: louder.left, right: quieter.right }) == (8, 2)
}

test "an old copy is turned down to the volume that its partner remembers" with scenarios {
  with_paired_aids(() => {
    _ = succeed("set --left-volume 12")
    backup = file_of("left")
    _ = succeed("set --left-volume 2")
    _ = succeed("--left nowhere louder 3")
    write_file(aid_file("left"), backup)
    report = succeed("status")
    expect report.ends_with(ears("2 of 12", "7 of 8"))
    expect report.contains(
      "The left aid is turned down from 12 to 2, which its partner remembers.\n"
    )
  })
}

test "an old copy that's quieter than its partner remembers stays as it is" with scenarios {
  with_paired_aids(() => {
    backup = file_of("right")
    _ = succeed("louder 2")
    write_file(aid_file("right"), backup)
    report = succeed("status")
    expect report.ends_with(ears("8 of 12", "4 of 8")) and not report.contains("turned down")
  })
}

// The second copy was made while its aid had yet to commit change 2, which the partner had.
test "a copy from just before a save looks like a change that was taken back" with scenarios {
  with_blank_aids(() => {
    staged = staging(fitted(), :set(Choices { right: EarChoices { volume: 5 } }))
    (copied, before, right) =
      each((fitted().left, fitted(), "4 of 8"), (staged.left, staged.settled(), "5 of 8"))
    store(copied)
    store(
      staging(before, :set(Choices { program: :music, right: EarChoices { ceiling: 3 } })).right
    )
    expect succeed("-q status") == ears("6 of 12", right)
  })
}

test "an old copy that was on another program takes its partner's record of its tone"
    with scenarios {
  with_blank_aids(() => {
    soft =
      old_settings("everyday", (9, 12), (4, 8)).replace("9, 'tone': 'neutral'", "9, 'tone': 'soft'")
    bright = old_settings("music", (11, 12), (7, 8))
      .replace("11, 'tone': 'neutral'", "11, 'tone': 'bright'")
      .replace("mild", "off")
    store_old(
      "left",
      old_version(2, soft, each("\{'steps': 0}", "\{'steps': 0, 'tone': 'neutral'}")),
    )
    store_old("right", old_version(4, bright))
    report = succeed("status")
    expect report.contains(
      "The left aid was on another program, so it takes tone bright, which its partner remembers.\n"
    )
    expect report.ends_with("""
      left:  music program, microphone surround, noise reduction off; volume 9 of 12, tone bright
      right: music program, microphone surround, noise reduction off; volume 7 of 8, tone neutral

      """)
    expect succeed("programs").starts_with("everyday: not used yet\n")
  })
}

test "an old copy on the same program keeps its tone, and its lower ceiling takes the others down"
    with scenarios {
  with_paired_aids(() => {
    _ = succeed("set --left-ceiling 7 --left-tone soft")
    backup = file_of("left")
    _ = succeed("set --left-ceiling 12 --left-tone neutral")
    succeed_all([restaurant, "set --program everyday"])
    write_file(aid_file("left"), backup)
    expect succeed("status").contains("turns the conversation program down")
    expect succeed("-q programs") == """
      everyday (running): microphone surround, noise reduction mild; left volume 6, tone soft; right volume 4, tone neutral
      conversation: microphone front, noise reduction strong; left volume 7, tone neutral; right volume 4, tone bright
      music: not used yet
      outdoors: not used yet

      """
  })
}
