// What a recovery says, against what it did to the two files.
import server/scenarios { run_command, write_file }
import ./cuts { SavePoint, Stop, kill_at, last_settling_operation, run_losing, run_stopped }
import ./model { Model, Reach, Wish, command, reconciled }
import ./record { Record }
import ./samples { fitted, staging }
import ./scenes {
  aid_file, bring_back, file_of, files, restore, store, stored, succeed, succeed_all,
  with_blank_aids, with_paired_aids,
}
import ./settings { Choices }

// What an aid may hold of a change of program. A backup can bring any two of these together.
type SwitchState = nothing | staged | staged_another | committed

fn SwitchState.aid(self, side: Side) -> Aid {
  choices = Choices { program: if self is :staged_another { :outdoors } else { :music } }
  staged = staging(fitted(), :set(choices))
  match self {
    :nothing => fitted().aid(side)
    :staged | :staged_another => staged.aid(side)
    :committed => staged.settled().aid(side)
  }
}

test "wherever a recovery loses an aid, it says that a doubt ended just where one did"
    with scenarios {
  set_time_limit(120s)
  with_blank_aids(() => {
    found = Pair {
      left: each(SwitchState.all).aid(:left),
      right: each(SwitchState.all).aid(:right),
    }

    for side in Side.all { store(found.aid(side)) }

    lost: List<Str> = each(["left"], ["right"], ["left", "right"])
    report = run_losing(lost, each(1..=last_settling_operation), "status").stdout
    for side in lost { bring_back(side) }

    ended = Side.all.filter(
      side => found.aid(side).staged_change() is some(change)
        and stored(side).aid.staged_change() != change
    )

    printed = report.lines().map(line => copy line).filter(line => is_verdict(line))
    remembered = Side.all.flat_map(side => stored(side).history.map(entry => entry.text))
    for line in printed + remembered.filter(line => is_verdict(line)) {
      expect ended.any(side => is_about(line, side))
    }

    for side in ended {
      expect stored(side).history
        .any(entry => is_verdict(entry.text) and is_about(entry.text, side))
      if not lost.has(side.name) { expect printed.any(line => is_about(line, side)) }
    }
  })
}

fn is_verdict(line: Str) -> Bool {
  line.starts_with("Finished") or line.starts_with("Undid") or line.contains("was still unsure")
}

fn is_about(line: Str, side: Side) -> Bool {
  not line.contains("on the {side.other()} aid") and not line.starts_with("The {side.other()} aid")
}

const mismatch = "The aids' memories don't match, as if one had been restored from an old copy. "

test "what an old copy takes away is reported as a fall" with scenarios {
  with_paired_aids(() => {
    (options, differences) = each(
      (
        "--right-ceiling 18 --right-volume 16",
        "right ceiling from 18 to 8, right volume from 16 to 8",
      ),
      (
        "--left-ceiling 18 --left-volume 16 --left-tone bright",
        "left ceiling from 18 to 12, left volume from 16 to 6, left tone from bright to neutral",
      ),
    )

    backup = file_of("left")
    _ = succeed("set {options}")
    write_file(aid_file("left"), backup)
    expect succeed("status").lines().first_items(2) == [
      mismatch + "Using the right aid's paired settings, and the lower of any two ceilings.",
      "Saved change 3 ({differences}).",
    ]
  })
}

type Wishes = List<(Reach, Wish)> where it.size <= 8

// Runs each wish, and returns what the plain model makes of them for a new pair.
fn run_wishes(wishes: [(Reach, Wish)]) -> Model {
  var model = Model {}
  for (reach, wish) in wishes {
    _ = run_command(command(reach, wish))
    _ = model.run(reach, wish)
  }

  model
}

// Gives a new pair a left aid that has lived through one day, and a right aid that has lived
// through the other.
fn run_apart(left_day: Wishes, right_day: Wishes) -> (Model, Model) {
  new_pair = files()
  left = run_wishes(left_day)
  left_file = file_of("left")
  restore(new_pair)
  right = run_wishes(right_day)
  write_file(aid_file("left"), left_file)
  (left, right)
}

test "whatever each aid remembers, a merge names just how it differs from the later memory" (
  left_day: Wishes,
  right_day: Wishes,
) with scenarios {
  with_paired_aids(() => {
    (left, right) = run_apart(left_day, right_day)
    (later, merged) =
      (if right.number > left.number { right } else { left }, reconciled(left, right))
    expected: List<Text> = if merged.number == later.number {
      []
    } else {
      ["Saved {later.change_name(merged)}."]
    }

    report = succeed("status")
    expect report.lines().map(line => copy line).filter(line => line.starts_with("Saved"))
      == expected
  })
}

// What a command says before the status of the two ears.
fn story(arguments: Str) -> List<Text> {
  run_command(arguments).stdout
    .lines()
    .map(line => copy line)
    .filter(line => not line.starts_with("left:") and not line.starts_with("right:"))
}

test "a lowered ceiling that's cut off still names the programs that it turns down" with scenarios {
  with_paired_aids(() => {
    for options in ["--program music --left-volume 12", "--program everyday"] {
      _ = succeed("set {options}")
    }

    point = each(SavePoint.all)
    expect kill_at(point, "set --left-ceiling 4")
    music = "The lower ceiling turns the music program down (left volume from 12 to 4)."
    expect story("status") == [
      "Finished change 4 (left ceiling from 12 to 4, left volume from 6 to 4){point.ending}",
      music,
    ]
    for side in Side.all { expect succeed("--{side} nowhere history").count(music) == 1 }
  })
}

test "a merge that's cut off still says what was done alone" with scenarios {
  with_paired_aids(() => {
    _ = succeed("--right nowhere louder 2")
    point = each(SavePoint.all)
    expect kill_at(point, "status")
    expect story("status") == [
      "While alone, the left aid's volume went to 8.",
      "The right aid follows it 2 steps up.",
      "Finished change 2 (left volume from 6 to 8, right volume from 4 to 6){point.ending}",
    ]
  })
}

test "a merge with an old copy that's cut off still names the mismatch, and what it took away"
    with scenarios {
  with_paired_aids(() => {
    (side, point) = (each(Side.all), each(SavePoint.all))
    (backup, later) = (file_of(side.name), side.other())
    _ = succeed("set --{later}-ceiling 18")
    write_file(aid_file(side.name), backup)
    expect kill_at(point, "status")
    expect story("status") == [
      mismatch + "Using the {later} aid's paired settings, and the lower of any two ceilings.",
      "Finished change 3 ({later} ceiling from 18 to {if later is :left { 12 } else { 8 }}){point.ending}",
    ]
  })
}

fn forget_history(side: Side) {
  write_file(aid_file(side.name), record.encode(Record { ..stored(side), history: [] }))
}

// What happens between a cut and the run that ends all doubt: the right aid is used alone, and then
// a recovery is cut off too.
data Meanwhile { wish: Wish, stop: Stop, operation: SettlingOperation }
type SettlingOperation = Int where 1 <= it <= last_settling_operation

fn finishing(line: Str, point: SavePoint) -> Text {
  name = line.strip_prefix("Saved ") else return line
  "Finished {name.trim_suffix(".")}{point.ending}"
}

// The line as an uncut run has it.
fn as_saved(line: Str) -> Text {
  rest = line.strip_prefix("Finished ") else return line
  "Saved {rest.cut_text(", since").0.cut_text(" on the ").0}."
}

// Compares a command that makes one save at most with itself, cut off and then finished. It leaves
// the aids as the uncut run did.
fn check_finishing(arguments: Str, meanwhile: Meanwhile) {
  for side in Side.all { forget_history(side) }
  before = files()
  uncut = story(arguments)
  after = files()
  if not uncut.any(line => line.starts_with("Saved")) { return }
  for point in SavePoint.all {
    restore(before)
    expect kill_at(point, arguments)
    _ = run_command(command(:right_only, meanwhile.wish))
    is_adjusted = not stored(:right).history.is_empty()
    forget_history(:right)

    // An adjustment is merged afterwards, with lines of its own.
    (in_doubt, finished) = (files(), uncut.map(line => finishing(line, point)))
    told = story("status")
    expect told.first_items(uncut.size) == finished and (is_adjusted or told.size == uncut.size)

    restore(in_doubt)
    _ = run_stopped("status", meanwhile.stop, meanwhile.operation)
    _ = succeed("status")
    for side in Side.all {
      remembered = stored(side).history.map(entry => as_saved(entry.text))
      expect remembered.filter(line => not line.starts_with("Undid"))
        == told.map(line => as_saved(line))
    }
  }

  restore(after)
}

test "wherever a save is cut off, finishing it gives its lines, and once in each history" (
  left_day: Wishes,
  right_day: Wishes?,
  wish: Wish,
  meanwhile: Meanwhile,
) with scenarios {
  set_time_limit(120s)
  with_paired_aids(() => {
    if right_day is some(other) { _ = run_apart(left_day, other) } else { _ = run_wishes(left_day) }
    check_finishing("status", meanwhile)
    check_finishing(command(:both, wish).trim_prefix("-q"), meanwhile)
  })
}

test "a change that's still in force isn't said to be undone" with scenarios {
  with_paired_aids(() => {
    expect kill_at(:left_done, "set --microphone front")
    backup = file_of("right")
    succeed_all(["status", "louder"])
    write_file(aid_file("right"), backup)
    expect succeed("status") == """
      The right aid was still unsure of change 2 (microphone from surround to front), but the left aid's memory is later.
      {mismatch}Using the left aid's paired settings, and the lower of any two ceilings.
      Saved change 4 (right volume from 5 to 4).
      left:  everyday program, microphone front, noise reduction mild; volume 7 of 12, tone neutral
      right: everyday program, microphone front, noise reduction mild; volume 4 of 8, tone neutral

      """
  })
}

test "a change whose number the partner has given to another isn't said to be undone"
    with scenarios {
  with_paired_aids(() => {
    new_pair = files()
    expect kill_at(:both_staged, "set --microphone front --right-volume 7")
    backup = file_of("left")
    restore(new_pair)
    _ = succeed("set --microphone front")
    write_file(aid_file("left"), backup)
    expect story("status") == [
      "The left aid was still unsure of change 2 (microphone from surround to front, right volume from 4 to 7), but the right aid's memory is later.",
      mismatch + "Using the right aid's paired settings, and the lower of any two ceilings.",
      "Saved change 3.",
    ]
  })
}

test "whatever its partner has done since, a copy in doubt is told only what's known of its change" (
  earlier: Wishes,
  wish: Wish,
  later: Wishes,
  side: Side,
  was_saved: Bool,
) with scenarios {
  set_time_limit(120s)
  with_paired_aids(() => {
    _ = run_wishes(earlier + [(Reach.both, Wish.look)])
    before = files()
    if not kill_at(:both_staged, command(:both, wish)) { return }
    (backup, change) = (file_of(side.name), stored(side).aid.latest())
    if was_saved { _ = succeed("status") } else { restore(before) }
    _ = run_wishes(later)
    write_file(aid_file(side.name), backup)
    forget_history(side)

    committed = stored(side.other()).aid.current.agreed
    opening = if committed == change {
      "Finished"
    } else if committed.number < change.number {
      "Undid"
    } else {
      "The {side} aid was still unsure of"
    }

    verdicts = story("status").filter(line => is_verdict(line))
    expect verdicts.size == 1 and verdicts[0].starts_with("{opening} change {change.number} (")
    expect stored(side).history.count(entry => entry.text == verdicts[0]) == 1
    if was_saved { expect not verdicts[0].starts_with("Undid") }
  })
}
