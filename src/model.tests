// Days in the life of a pair, played through the real main and checked against NOTES.md.
import sim
import server/scenarios { power_loss, run_command, start_command }
import ./scenes { succeed, with_paired_aids }

table Reach  | options: Str {
  both       | ""
  left_only  | "--right nowhere"
  right_only | "--left nowhere"
}

table Reach.ears(self) -> List<Int> {
  :both       => [0, 1]
  :left_only  => [0]
  :right_only => [1]
}

type Direction = surround | front | back
type Amount = Int where 1 <= it <= 12
type Ear = Int where 0 <= it <= 1

type Wish =
  | look
  | up(Amount)
  | down(Amount)
  | point(Direction)
  | volume(Ear, Amount)
  | ceiling(Ear, Amount)

const names: List<Text> = ["left", "right"]

fn command(reach: Reach, wish: Wish) -> Text {
  words = match wish {
    :look => "status"
    :up(amount) => "louder {amount}"
    :down(amount) => "quieter {amount}"
    :point(direction) => "set --microphone {direction}"
    :volume(ear, amount) => "set --{names[ear]}-volume {amount}"
    :ceiling(ear, amount) => "set --{names[ear]}-ceiling {amount}"
  }

  "-q {reach.options} {words}"
}

// What one aid runs. `microphone` is none for the standalone program.
data Heard { microphone: Text?, volume: Int, ceiling: Int }

fn heard(output: Str, ear: Int) -> Heard {
  line = output.lines()[ear].replace(",", "").replace(";", "")
  [_, program, _, _, microphone, _, _, _, _, volume, _, ceiling, ..] =
    line.words().list() else panic("not a status: {output}")
  Heard {
    microphone: if program == "standalone" { none } else { some(microphone) },
    volume: volume.to_int() else panic("not a volume"),
    ceiling: ceiling.to_int() else panic("not a ceiling"),
  }
}

// The pair as one value, which nothing interrupts.
type Model {
  microphone: Text = "surround",
  ceilings: [Int; 2] = [12, 8],
  volumes: [Int; 2] = [6, 4],
  pressed: [Int; 2] = [0, 0],
  is_touched: [Bool; 2] = [false, false],
}

// Returns how far the volume really moved.
fn Model.turn(edit self, ear: Int, steps: Int) -> Int {
  before = @volumes[ear]
  @volumes[ear] = max(0, min(before + steps, @ceilings[ear]))
  @volumes[ear] - before
}

// Returns whether the wish is granted.
fn Model.play(edit self, reach: Reach, wish: Wish) -> Bool {
  is_alone = reach is not :both
  if not is_alone {
    for ear in 0..2 {
      if not @is_touched[ear] { _ = @turn(ear, @pressed[1 - ear]) }
    }

    (@pressed, @is_touched) = ([0, 0], [false, false])
  }

  match wish {
    :look => {}
    :up(amount) | :down(amount) => for ear in reach.ears() {
      moved = @turn(ear, if wish is :up(_) { amount } else { -amount })
      if is_alone {
        (@pressed[ear], @is_touched[ear]) = (@pressed[ear] + moved, true)
      }
    }
    :point(direction) => {
      if is_alone { return false }
      @microphone = "{direction}"
    }
    :volume(ear, amount) => {
      if not reach.ears().has(ear) or amount > @ceilings[ear] { return false }
      (@volumes[ear], @pressed[ear], @is_touched[ear]) = (amount, 0, is_alone)
    }
    :ceiling(ear, amount) => {
      if is_alone { return false }
      @ceilings[ear] = amount
      _ = @turn(ear, 0)
    }
  }

  true
}

test "the aids run what a plain model runs" (day: List<(Reach, Wish)>) with scenarios {
  set_time_limit(120s)
  with_paired_aids(() => {
    var model = Model {}
    for (reach, wish) in day + [(Reach.both, Wish.look)] {
      done = run_command(command(reach, wish))
      expect done.exit_code == if model.play(reach, wish) { 0 } else { 1 }
      for ear in reach.ears() {
        expect heard(done.stdout, ear) == Heard {
          microphone: model.microphone,
          volume: model.volumes[ear],
          ceiling: model.ceilings[ear],
        }
      }
    }
  })
}

// A run is stopped before one of its file operations. If it has fewer, it finishes.
type Operation = Int where 1 <= it <= 120
type Cut = kill(Operation) | power_cut(Operation)

// Returns the exit code, or none if the run was cut off.
fn run_cut(arguments: Str, cut: Cut) -> Int? {
  operation = match cut {
    :kill(at) | :power_cut(at) => at
  }

  (code, stopped) = sim.pause_at_file_operation(
    operation,
    1m,
    () => start_command(arguments).wait_for_exit(10s),
    _ => {
      if cut is :kill(_) { scenarios.kill() } else { power_loss() }
    },
  )

  if stopped is none { code } else { none }
}

// Each ear as it runs with the other out of reach.
fn heard_apart() -> [Heard; 2] {
  [heard(succeed(command(:left_only, :look)), 0), heard(succeed(command(:right_only, :look)), 1)]
}

test "however many runs are cut off, the rules hold after each" (day: List<(Reach, Wish, Cut)>)
    with scenarios {
  set_time_limit(120s)
  with_paired_aids(() => {
    // The values that may be in force: the last that was saved, and any asked for since in a run
    // that was cut off.
    var microphones: List<Text> = ["surround"]
    var ceilings: [List<Int>; 2] = [[12], [8]]
    for (reach, wish, cut) in day {
      code = run_cut(command(reach, wish), cut)
      if reach is :both and code != 1 {
        if wish is :point(direction) {
          if code == 0 { microphones.clear() }
          microphones.push("{direction}")
        }

        if wish is :ceiling(ear, amount) {
          if code == 0 { ceilings[ear].clear() }
          ceilings[ear].push(amount)
        }
      }

      ears = heard_apart()
      if ears[0].microphone is some(left) and ears[1].microphone is some(right) {
        expect left == right
      }

      for ear, one in ears {
        expect one.volume <= one.ceiling and ceilings[ear].has(one.ceiling)
        if one.microphone is some(direction) { expect microphones.has(direction) }
      }
    }

    apart = heard_apart()
    together = succeed("-q status")
    expect heard(together, 0).microphone is not none
    for ear in 0..2 {
      expect heard(together, ear).microphone == heard(together, 1 - ear).microphone
      if apart[ear].microphone is not none {
        expect heard(together, ear).microphone == apart[ear].microphone
      }
    }
  })
}
