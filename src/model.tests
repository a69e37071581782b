// Days in the life of a pair, played through the real main and checked against NOTES.md.
import server/scenarios { run_command }
import ./cuts { Stop, last_operation, run_stopped }
import ./plain { Heard, Model, Reach, Wish, command, heard }
import ./scenes { succeed, with_paired_aids }

test "the aids run what a plain model runs" (day: List<(Reach, Wish)>) with scenarios {
  set_time_limit(120s)
  with_paired_aids(() => {
    var model = Model {}
    for (reach, wish) in day + [(Reach.both, Wish.look)] {
      if reach is :both { model = model.reunited() }
      granted = match reach.ears() {
        [ear] => model.alone(ear, model.sound(ear), wish)
        else => model.together(wish)
      }

      model = granted else model
      done = run_command(command(reach, wish))
      expect done.exit_code == if granted is none { 1 } else { 0 }
      for ear in reach.ears() { expect heard(done.stdout, ear) == model.heard(ear) }
      expect succeed("-q {reach.options} programs") == model.listing(reach.ears())
    }
  })
}

// A run is stopped before one of its file operations. If it has fewer, it finishes.
type Operation = Int where 1 <= it <= last_operation
type Crash = Stop where it is :kill | :power_cut

// Each ear as it runs with the other out of reach.
fn heard_apart() -> [Heard; 2] {
  [heard(succeed(command(:left_only, :look)), 0), heard(succeed(command(:right_only, :look)), 1)]
}

test "however many runs are cut off, the rules hold after each" (
  day: List<(Reach, Wish, Crash, Operation)>,
) with scenarios {
  set_time_limit(120s)
  with_paired_aids(() => {
    // The values that may be in force: the last that was saved, and any asked for since in a run
    // that was cut off.
    var chosen: List<Model> = [Model {}]
    var ceilings: [List<Int>; 2] = [[12], [8]]
    for (reach, wish, crash, operation) in day {
      (code, _) = run_stopped(command(reach, wish), crash, operation)
      if reach is :both and code != 1 {
        if wish is :choose(_) | :reset {
          granted = chosen.filter_map(model => model.together(wish))
          if code == 0 { chosen.clear() }
          for model in granted { chosen.push_unique(Model { ..model, number: 1 }) }
        }

        if wish is :ceiling(ear, amount) {
          if code == 0 { ceilings[ear].clear() }
          ceilings[ear].push(amount)
        }
      }

      ears = heard_apart()
      if ears[0].paired is some(left) and ears[1].paired is some(right) { expect left == right }

      for ear, one in ears {
        expect one.sound.volume <= one.sound.ceiling and ceilings[ear].has(one.sound.ceiling)
        if one.paired is some(choices) { expect chosen.any(model => model.paired == choices) }
      }
    }

    apart = heard_apart()
    together = succeed("-q status")
    expect heard(together, 0).paired is not none
    for ear in 0..2 {
      expect heard(together, ear).paired == heard(together, 1 - ear).paired
      if apart[ear].paired is not none { expect heard(together, ear).paired == apart[ear].paired }
    }
  })
}
