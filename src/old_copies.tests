// An aid that comes back from an old backup, so that the two memories don't match.
import server/scenarios { write_file }
import ./merge
import ./pair { Pair }
import ./samples { fitted, merged_volumes, staging }
import ./scenes { aid_file, ears, file_of, store, succeed, with_blank_aids, with_paired_aids }
import ./settings { Choices, EarChoices }

test "an aid that's restored from a backup catches up" with scenarios {
  with_paired_aids(() => {
    side = each("left", "right")
    backup = file_of(side)
    latest = succeed("-q set --program outdoors --left-ceiling 7 --right-ceiling 5")
    write_file(aid_file(side), backup)
    recovery = succeed("status")
    expect recovery.starts_with("The aids' memories don't match") and recovery.ends_with(latest)
  })
}

test "an old copy gets the newer paired settings and the lower ceiling, and its steps are dropped" {
  choices = Choices { program: :music, left: EarChoices { ceiling: 5 } }
  newer = staging(fitted(), :set(choices)).settled()
  pair = Pair { left: fitted().left.adjusted(:step(3)), right: newer.right }
  expect merge.settings(pair) == newer.right.current.agreed.settings
}

test "of two memories with the same change number, the right one is turned down" {
  (louder, quieter) =
    (staging(fitted(), :step(2)).settled(), staging(fitted(), :step(-2)).settled())
  expect merged_volumes(Pair { left: quieter.left, right: louder.right }) == (4, 2)
  expect merged_volumes(Pair { left: louder.left, right: quieter.right }) == (8, 2)
}

test "an old copy is turned down to the volume that its partner remembers" with scenarios {
  with_paired_aids(() => {
    _ = succeed("set --left-volume 12")
    backup = file_of("left")
    _ = succeed("set --left-volume 2")
    _ = succeed("--left nowhere louder 3")
    write_file(aid_file("left"), backup)
    report = succeed("status")
    expect report.ends_with(ears("2 of 12", "7 of 8"))
    expect report.contains(
      "The left aid is turned down from 12 to 2, which its partner remembers.\n"
    )
  })
}

test "an old copy that's quieter than its partner remembers stays as it is" with scenarios {
  with_paired_aids(() => {
    backup = file_of("right")
    _ = succeed("louder 2")
    write_file(aid_file("right"), backup)
    report = succeed("status")
    expect report.ends_with(ears("8 of 12", "4 of 8")) and not report.contains("turned down")
  })
}

// The second copy was made while its aid had yet to commit change 2, which the partner had.
test "a copy from just before a save looks like a change that was taken back" with scenarios {
  with_blank_aids(() => {
    staged = staging(fitted(), :set(Choices { right: EarChoices { volume: 5 } }))
    (copied, before, right) =
      each((fitted().left, fitted(), "4 of 8"), (staged.left, staged.settled(), "5 of 8"))
    store(copied)
    store(
      staging(before, :set(Choices { program: :music, right: EarChoices { ceiling: 3 } })).right
    )
    expect succeed("-q status") == ears("6 of 12", right)
  })
}
