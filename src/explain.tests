// What a recovery says, against what it did to the two files.
import server/scenarios { read_file_bytes, run_command, write_file }
import ./plain { Model, Reach, Wish, command, reconciled }
import ./record { Record }
import ./scenes { aid_file, bring_back, run_losing, succeed, with_blank_aids, with_paired_aids }
import ./settings { Choices }

// What an aid may hold of a change of program. A backup can bring any two of these together.
type Holding = nothing | staged | staged_another | committed

fn Holding.aid(self, side: Side) -> Aid {
  fitted = Settings.new(12, 8)
  choices = Choices { program: if self is :staged_another { :outdoors } else { :music } }
  staged = Pair.new(fitted).staging(fitted.changed(:set(choices)))
  match self {
    :nothing => Pair.new(fitted).aid(side)
    :staged | :staged_another => staged.aid(side)
    :committed => staged.settled().aid(side)
  }
}

fn stored(side: Side) -> Record {
  record.decode(read_file_bytes(aid_file(side.name)) else panic("it's paired"))
}

test "wherever a recovery loses an aid, it says that a doubt ended just where one did"
    with scenarios {
  set_time_limit(120s)
  with_blank_aids(() => {
    found = Pair { left: each(Holding.all).aid(:left), right: each(Holding.all).aid(:right) }
    for side in Side.all {
      write_file(aid_file(side.name), record.encode(Record { pair_id: "a", aid: found.aid(side) }))
    }

    lost: List<Str> = each(["left"], ["right"], ["left", "right"])
    report = run_losing(lost, each(1..=40), "status").stdout
    for side in lost { bring_back(side) }

    ended = Side.all.filter(
      side => found.aid(side).staged_change() is some(change)
        and stored(side).aid.staged_change() != change
    )

    printed = report.lines().map(line => copy line).filter(line => is_verdict(line))
    remembered = Side.all.flat_map(side => stored(side).history.map(entry => entry.text))
    for line in printed + remembered.filter(line => is_verdict(line)) {
      expect ended.any(side => is_about(line, side))
    }

    for side in ended {
      expect stored(side).history
        .any(entry => is_verdict(entry.text) and is_about(entry.text, side))
      if not lost.has(side.name) { expect printed.any(line => is_about(line, side)) }
    }
  })
}

fn is_verdict(line: Str) -> Bool { line.starts_with("Finished") or line.starts_with("Undid") }

fn is_about(line: Str, side: Side) -> Bool { not line.contains("on the {side.other()} aid") }

const mismatch = "The aids' memories don't match, as if one had been restored from an old copy. "

fn file_of(side: Side) -> List<u8> {
  read_file_bytes(aid_file(side.name)) else panic("it's paired")
}

test "what an old copy takes away is reported as a fall" with scenarios {
  with_paired_aids(() => {
    (options, differences) = each(
      (
        "--right-ceiling 18 --right-volume 16",
        "right ceiling from 18 to 8, right volume from 16 to 8",
      ),
      (
        "--left-ceiling 18 --left-volume 16 --left-tone bright",
        "left ceiling from 18 to 12, left volume from 16 to 6, left tone from bright to neutral",
      ),
    )

    backup = file_of(:left)
    _ = succeed("set {options}")
    write_file(aid_file("left"), backup)
    expect succeed("status").lines().first_items(2) == [
      mismatch + "Using the right aid's paired settings, and the lower of any two ceilings.",
      "Saved change 3 ({differences}).",
    ]
  })
}

type Day = List<(Reach, Wish)> where it.size <= 8

// Plays the day on a new pair, and returns what the plain model makes of it.
fn play(day: Day) -> Model {
  var model = Model {}
  for (reach, wish) in day {
    _ = run_command(command(reach, wish))
    if reach is :both { model = model.reunited() }
    granted = match reach.ears() {
      [ear] => model.alone(ear, model.sound(ear), wish)
      else => model.together(wish)
    }

    model = granted else model
  }

  model
}

fn files() -> List<List<u8>> { Side.all.map(side => file_of(side)) }

fn restore(copies: [List<u8>]) {
  for at, side in Side.all { write_file(aid_file(side.name), copies[at]) }
}

// Gives a new pair a left aid that has lived through one day, and a right aid that has lived
// through the other.
fn play_apart(left_day: Day, right_day: Day) -> (Model, Model) {
  fitted = files()
  left = play(left_day)
  left_file = file_of(:left)
  restore(fitted)
  right = play(right_day)
  write_file(aid_file("left"), left_file)
  (left, right)
}

test "whatever each aid remembers, a merge names just how it differs from the later memory" (
  left_day: Day,
  right_day: Day,
) with scenarios {
  with_paired_aids(() => {
    (left, right) = play_apart(left_day, right_day)
    (later, merged) =
      (if right.number > left.number { right } else { left }, reconciled(left, right))
    expected: List<Text> = if merged.number == later.number {
      []
    } else {
      ["Saved {later.change_name(merged)}."]
    }

    report = succeed("status")
    expect report.lines().map(line => copy line).filter(line => line.starts_with("Saved"))
      == expected
  })
}
