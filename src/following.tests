// How an ear follows the steps that were made on its partner alone.
import server/scenarios
import ./merge
import ./pair { Pair }
import ./samples { fitted, merged_volumes, staging }
import ./scenes {
  bring_back, ears, everyday, store, succeed, take_away, with_blank_aids, with_paired_aids,
}
import ./settings { Choices, Ear, EarChoices, Request, Settings, Side }

fn apart(left: Request?, right: Request?) -> Pair {
  var pair = fitted()
  if left is some(request) { pair = Pair { ..pair, left: pair.left.adjusted(request) } }
  if right is some(request) { pair = Pair { ..pair, right: pair.right.adjusted(request) } }
  pair
}

test "aids that weren't adjusted have nothing to merge" { expect not merge.is_needed(fitted()) }

test "an ear follows its partner's steps as far as its own range goes" {
  expect merged_volumes(apart(:step(2), none)) == (8, 6)
  expect merged_volumes(apart(:step(6), none)) == (12, 8)
  expect merged_volumes(apart(:step(-6), none)) == (0, 0)
  expect merged_volumes(apart(none, :step(9))) == (10, 8)
}

test "ears that were both adjusted keep their own volumes" {
  expect merged_volumes(apart(:step(2), :step(2))) == (8, 6)
  expect merged_volumes(apart(:step(3), :step(-1))) == (9, 3)
}

test "a volume that was set outright stays in its ear" {
  expect merged_volumes(apart(:set(Choices { left: EarChoices { volume: 11 } }), none)) == (11, 4)
}

test "an ear whose tone was adjusted still follows" {
  merged = merge.settings(apart(:step(1), :set(Choices { right: EarChoices { tone: :bright } })))
  expect merged.right == Ear { ceiling: 8, volume: 5, tone: :bright }
}

test "a returning aid follows the other's steps as far as its own ceiling, and only once"
    with scenarios {
  with_paired_aids(() => {
    take_away("right")
    expect succeed("louder 5").starts_with("Adjusted the left aid alone (volume from 6 to 11).\n")
    _ = succeed("set --left-tone soft")
    bring_back("right")
    expect succeed("status") == """
      While alone, the left aid's tone was set to soft.
      While alone, the left aid's volume went to 11.
      The right aid follows it 5 steps up, but stops at its ceiling of 8.
      Saved change 2 (left volume from 6 to 11, left tone from neutral to soft, right volume from 4 to 8).
      left:  {everyday}; volume 11 of 12, tone soft
      right: {everyday}; volume 8 of 8, tone neutral

      """
    expect succeed("status").starts_with("left:")
  })
}

test "aids that were both adjusted keep their own volumes" with scenarios {
  with_paired_aids(() => {
    _ = succeed("--right nowhere louder 2")
    _ = succeed("--left nowhere quieter")
    expect succeed("status").lines().first_items(5) == [
      "While alone, the left aid's volume went to 8.",
      "The right aid doesn't follow, since it was adjusted too.",
      "While alone, the right aid's volume went to 3.",
      "The left aid doesn't follow, since it was adjusted too.",
      "Saved change 2 (left volume from 6 to 8, right volume from 4 to 3).",
    ]
  })
}

test "unmuting one aid leaves the other where it was" with scenarios {
  with_paired_aids(() => {
    for command in ["set --left-volume 0", "louder 6"] { _ = succeed("--right nowhere {command}") }
    expect succeed("status")
      == "While alone, the left aid's volume went to 6.\nSaved change 2.\n"
        + ears("6 of 12", "4 of 8")
  })
}

test "the partner follows just the steps that went above the agreed volume" with scenarios {
  with_paired_aids(() => {
    for command in ["set --right-volume 0", "louder 6"] { _ = succeed("--left nowhere {command}") }
    expect succeed("status")
      == """
        While alone, the right aid's volume went to 6.
        The left aid follows it 2 steps up.
        Saved change 2 (left volume from 6 to 8, right volume from 4 to 6).

        """
        + ears("8 of 12", "6 of 8")
  })
}

test "after a reset on one aid, the partner follows only steps above the agreed volume"
    with scenarios {
  with_paired_aids(() => {
    _ = succeed("set --left-volume 9")
    for command in ["reset", "louder 4"] { _ = succeed("--right nowhere {command}") }
    report = succeed("status")
    expect report.contains("follows it 1 step up.\n")
      and report.ends_with(ears("10 of 12", "5 of 8"))
  })
}

test "steps down are passed on in full, even by an aid that ends louder" with scenarios {
  with_paired_aids(() => {
    for command in ["set --left-volume 12", "quieter 3"] {
      _ = succeed("--right nowhere {command}")
    }

    expect succeed("status")
      == """
        While alone, the left aid's volume went to 9.
        The right aid follows it 3 steps down.
        Saved change 2 (left volume from 6 to 9, right volume from 4 to 1).

        """
        + ears("9 of 12", "1 of 8")
  })
}

// Both ears were at 10 of 20, and one aid missed the commit of `louder 2`. It's then pressed alone.
table Pressed | command: Str | if_saved: (Int, Int) | if_undone: (Int, Int) {
  up_one      | "louder 1"   | (11, 12)             | (11, 11)
  up_two      | "louder 2"   | (12, 12)             | (12, 12)
  up_three    | "louder 3"   | (13, 13)             | (13, 13)
  down_one    | "quieter 1"  | (9, 11)              | (9, 9)
}

test "making up for a missed change doesn't count twice" with scenarios {
  with_blank_aids(() => {
    (side, pressed, is_saved) = (each(Side.all), each(Pressed.all), each(true, false))
    before = Pair.new(Settings.new(20, 20))
    staged = staging(before, :step(2))
    store(staged.aid(side))
    outcome = if is_saved { staged.settled() } else { before }
    store(outcome.aid(side.other()))
    (own, partners) = if is_saved { pressed.if_saved } else { pressed.if_undone }
    expect succeed("--{side.other()} nowhere {pressed.command}").contains("volume {own} of 20")

    (left, right) = if side is :left { (own, partners) } else { (partners, own) }
    expect succeed("-q status") == ears("{left} of 20", "{right} of 20")
  })
}

// Both ears were at 10 of 20, and one aid alone staged a change to 4, which it has dropped to.
table Undone | commands: List<Text>      | own: Int | partners: Int {
  part_way   | ["louder 3"]              | 7        | 10
  back_up    | ["louder 6"]              | 10       | 10
  beyond     | ["louder 8"]              | 12       | 12
  up_in_all  | ["louder 6", "quieter 1"] | 9        | 10
  down       | ["louder 1", "quieter 3"] | 2        | 8
}

test "making up for a doubt doesn't turn the partner up when the change is undone" with scenarios {
  with_blank_aids(() => {
    (side, undone) = (each(Side.all), each(Undone.all))
    before = Pair.new(Settings.new(20, 20))
    four = EarChoices { volume: 4 }
    request: Request = each(:step(-6), :set(Choices { program: :music, left: four, right: four }))
    store(staging(before, request).aid(side))
    store(before.aid(side.other()))
    for command in undone.commands { _ = succeed("--{side.other()} nowhere {command}") }

    (own, partners) = ("{undone.own} of 20", "{undone.partners} of 20")
    expect succeed("-q status")
      == if side is :left { ears(own, partners) } else { ears(partners, own) }
  })
}

// The left ear is below its committed volume, though its steps add up to louder.
test "steps from before an undone merge are followed only above the committed volume"
    with scenarios {
  with_blank_aids(() => {
    before = Pair.new(Settings.new(20, 20))
    left = before.left.adjusted(:set(Choices { left: EarChoices { volume: 2 } })).adjusted(:step(3))
    apart = Pair { ..before, left }
    store(apart.staging(merge.settings(apart)).left)
    store(before.right)
    (command, own, partners) =
      each(("status", 5, 10), ("quieter", 4, 10), ("louder", 6, 10), ("louder 7", 12, 12))
    _ = succeed("--right nowhere {command}")
    expect succeed("-q status") == ears("{own} of 20", "{partners} of 20")
  })
}
