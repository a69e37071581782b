// Drawn days in the life of a pair, played through the real main and compared with the plain model.
import random { Rng }
import server/scenarios { remove_file, run_command, write_file }
import ./cuts {
  Stop, last_merge_and_save_operation, last_operation, last_solo_operation, run_stopped,
}
import ./model { Choice, Heard, Model, Reach, Tone, Wish, command, heard, names, reconciled }
import ./scenes { aid_file, damage, file_of, pair_command, refusal, succeed, with_paired_aids }

test "the aids run what a plain model runs" (day: List<(Reach, Wish)>) with scenarios {
  set_time_limit(120s)
  with_paired_aids(() => {
    var model = Model {}
    for (reach, wish) in day + [(Reach.both, Wish.look)] {
      is_granted = model.run(reach, wish)
      done = run_command(command(reach, wish))
      expect done.exit_code == if is_granted { 0 } else { 1 }
      for ear in reach.ears() { expect heard(done.stdout, ear) == model.heard(ear) }
      expect succeed("-q {reach.options} programs") == model.listing(reach.ears())
    }
  })
}

// A run is stopped before one of its file operations. If it has fewer, it finishes.
type Operation = Int where 1 <= it <= last_operation
type Crash = Stop where it is :kill | :power_cut

// Each ear as it runs with the other out of reach.
fn heard_apart() -> [Heard; 2] {
  [heard(succeed(command(:left_only, :look)), 0), heard(succeed(command(:right_only, :look)), 1)]
}

test "however many runs are cut off, the rules hold after each" (
  day: List<(Reach, Wish, Crash, Operation)>,
) with scenarios {
  set_time_limit(120s)
  with_paired_aids(() => {
    // The values that may be in force: the last that was saved, and any asked for since in a run
    // that was cut off.
    var chosen: List<Model> = [Model {}]
    var ceilings: [List<Int>; 2] = [[12], [8]]
    for (reach, wish, crash, operation) in day {
      (code, _) = run_stopped(command(reach, wish), crash, operation)
      if reach is :both and code != 1 {
        if wish is :choose(_) | :reset {
          granted = chosen.filter_map(model => model.together(wish))
          if code == 0 { chosen.clear() }
          for model in granted { chosen.push_unique(Model { ..model, number: 1 }) }
        }

        if wish is :ceiling(ear, amount) {
          if code == 0 { ceilings[ear].clear() }
          ceilings[ear].push(amount)
        }
      }

      ears = heard_apart()
      if ears[0].paired is some(left) and ears[1].paired is some(right) { expect left == right }

      for ear, one in ears {
        expect one.sound.volume <= one.sound.ceiling and ceilings[ear].has(one.sound.ceiling)
        if one.paired is some(choices) { expect chosen.any(model => model.paired == choices) }
      }
    }

    apart = heard_apart()
    together = succeed("-q status")
    expect heard(together, 0).paired is not none
    for ear in 0..2 {
      expect heard(together, ear).paired == heard(together, 1 - ear).paired
      if apart[ear].paired is not none { expect heard(together, ear).paired == apart[ear].paired }
    }
  })
}

// The rest are long days in which most runs are cut off, checked against every state that the model
// could be in. A cut run may have done its work or not, but only all of it, and only once.

// What an aid runs and lists with the other out of reach, and the number of the change that it's
// unsure of.
data Seen { heard: Heard, listing: Text, doubt: Int? }

fn see(ear: Int) -> Seen {
  output = succeed("--{names[1 - ear]} nowhere status")
  doubt = output.cut_text("can't tell whether change ").1?.cut(' ').0
  Seen {
    heard: heard(output, ear),
    listing: succeed("-q --{names[1 - ear]} nowhere programs"),
    doubt: doubt.map(digits => digits.to_int() else panic("{output}")),
  }
}

// An aid in doubt may be quieter than the model, or standalone, but keeps what was set on it alone.
fn Seen.fits(self, model: Model, ear: Int) -> Bool {
  if @doubt is none {
    return @heard == model.heard(ear) and @listing == model.listing([ear])
  }

  (sound, most, apart) = (@heard.sound, model.sound(ear), model.apart[ear])
  (@heard.paired is none or @heard.paired == model.paired)
    and sound.volume <= sound.ceiling <= most.ceiling
    and sound.volume <= most.volume
    and sound.volume == (apart.volume else sound.volume)
    and sound.tone == (apart.tone else sound.tone)
}

data Run { reach: Reach, wish: Wish, stop: Stop?, code: Int? }

// On a restless day, about half of the wishes of both aids are switches. On a fussy one, about a
// quarter of all wishes are resets.
type Habit = plain | restless | fussy

type Day {
  rng: Rng,
  seen: [Seen; 2],
  possible: List<Model> = [Model {}],  // each state that fits all that's been seen and reported
  doubted: List<Model> = [],  // each that an aid in doubt may hold, even if it wasn't saved
  backups: List<Backup> = [],
  habit: Habit = :plain,
  log: Text = "",
}

fn Day.new(seed: Int, habit: Habit = :plain) -> Day {
  Day { rng: random.new(seed), seen: [see(0), see(1)], habit }
}

// The wish of one aid, as it was last seen.
fn Day.alone(self, model: Model, ear: Int, wish: Wish) -> Model? {
  model.alone(ear, @seen[ear].heard.sound, wish, is_unsure: @seen[ear].doubt is not none)
}

// The state once each aid that's in no doubt has been told.
fn Day.told(self, model: Model) -> Model {
  var next = Model { ..model }
  for ear, seen in @seen {
    if seen.doubt is none { next = next.told(ear) }
  }

  next
}

// The states in which the run hasn't granted its wish, and those in which it has.
fn Day.outcomes(self, model: Model, run: Run) -> (List<Model>, List<Model>) {
  if run.reach.ears() is [ear] {
    return ([model], [@alone(model, ear, run.wish)].filter_map(next => next))
  }

  reunited = model.reunited()
  var granted: List<Model?> = [reunited.together(run.wish)]
  stop = run.stop else return ([reunited], granted.filter_map(next => next))

  // A doubt may have ended unseen, and a merge with the same number have taken its place.
  told = model.told(0).told(1)

  // An aid whose partner left before the request carries it out alone, merged or not.
  for ear in 0..2 {
    if not stop.lost.has(names[1 - ear]) { continue }
    granted.push(@alone(model, ear, run.wish))
    for base in [model.told(ear), reunited] {
      granted.push(base.alone(ear, base.sound(ear), run.wish))
    }
  }

  ([model, told, reunited], granted.filter_map(next => next))
}

fn Day.play(edit self, reach: Reach, wish: Wish, stop: Stop?) {
  last = if reach is :both { last_merge_and_save_operation } else { last_solo_operation }
  operation = @rng.between(1, last)
  (code, stopped) = run_stopped(command(reach, wish), stop, operation)
  run = Run { reach, wish, stop: stopped, code }
  @log.add("{command(reach, wish)}: {[stopped]} at {operation}, exit {[code]}\n")

  // The outcome is only unknown if no aid stayed to record it.
  if code == 3 {
    expect stopped is some(cut) and reach.ears().all(ear => cut.lost.has(names[ear]))
  }

  // The volume buttons work as long as one aid stays.
  if wish is :up(_) | :down(_) and code is not none and reach is :both and stopped != :lose_both {
    expect code == 0
  }

  // An aid that left may hold a change whatever the run reported.
  unreported = if reach is :both { Run { ..run, code: none } } else { run }
  doubted = @after(@possible + @doubted, unreported)
  @narrow(@after(@possible, run))
  @doubted = doubted
    .filter(model => @is_doubted(model, 0) or @is_doubted(model, 1))
    .map(model => @told(model))
}

fn Day.after(self, models: [Model], run: Run) -> List<Model> {
  var all = List<Model>()
  for model in models {
    (refused, granted) = @outcomes(model, run)
    may_be_refused = run.code != 0 and (run.stop is not none or granted.is_empty())
    if run.code != 1 {
      for next in granted { all.push_unique(next) }
    }

    if may_be_refused {
      for next in refused { all.push_unique(next) }
    }
  }

  all
}

fn Day.is_doubted(self, model: Model, ear: Int) -> Bool {
  @seen[ear].doubt is some(number)
    and number - 1 <= model.number <= number
    and @seen[ear].fits(model, ear)
}

// Looks at each aid alone, and keeps the states that explain both.
fn Day.narrow(edit self, possible: [Model]) {
  @seen = [see(0), see(1)]
  @possible.clear()
  for model in possible {
    if @seen[0].fits(model, 0) and @seen[1].fits(model, 1) { @possible.push_unique(@told(model)) }
  }

  if @possible.is_empty() {
    panic("{@log}The aids run {@seen}, which fits none of {possible}")
  }
}

fn Day.reunite(edit self) {
  @play(:both, :look, none)
  expect @seen.all(seen => seen.doubt is none)
}

fn Day.pick<T: Copy>(edit self, items: [T]) -> T { items[@rng.below(items.size)] }

// Small steps leave room in the range, where a step that's lost or doubled shows.
fn Day.draw_wish(edit self, reach: Reach) -> Wish {
  if @habit is :fussy and @rng.chance(0.25) { return :reset }
  if @habit is :restless and reach is :both and @rng.chance(0.5) {
    return :choose(@pick(Choice.all.filter(choice => choice.setting == 0)))
  }

  ear = if @rng.chance(0.9) { @pick(reach.ears()) } else { @rng.below(2) }
  amount = @rng.between(1, 12)
  steps = if @rng.chance(0.8) { @rng.between(1, 2) } else { amount }
  tone = @pick(Tone.all)
  var wishes: List<Wish> = [
    :look,
    :up(steps),
    :up(steps),
    :down(steps),
    :down(steps),
    :volume(ear, amount),
    :tone(ear, tone),
  ]
  if reach is :both or @rng.chance(0.1) {
    wishes.extend([:choose(@pick(Choice.all)), :choose(@pick(Choice.all)), :ceiling(ear, amount)])
  }

  @pick(wishes)
}

fn Day.play_any(edit self) {
  reach = @pick([Reach.both, :both, :left_only, :right_only])
  wish = @draw_wish(reach)
  stop = if reach is :both or @rng.chance(0.3) { some(@pick(Stop.all)) } else { none }
  @play(reach, wish, stop)
}

test "over many cuts, solo volumes and tones last, and each step counts once" (seed: u32)
    with scenarios {
  set_time_limit(120s)
  with_paired_aids(() => {
    var day = Day(seed)
    for _ in 0..24 { day.play_any() }
    day.reunite()
  })
}

// The states that one aid may be holding.
data Memory { ear: Int, doubt: Int?, models: List<Model> }

data Backup { file: Text, memory: Memory }

fn Day.memory(self, ear: Int) -> Memory {
  doubt = @seen[ear].doubt else return Memory { ear, doubt: none, models: @possible }
  Memory { ear, doubt, models: @doubted.filter(model => @is_doubted(model, ear)) }
}

fn Memory.committed(self) -> List<Model> { @models.filter(model => @doubt != model.number) }

fn Memory.may_have(self, model: Model) -> Bool { @models.any(held => held.agrees_with(model)) }

// With the only record of its outcome gone, a change is finished on the quiet side.
fn Memory.unwitnessed(self) -> List<Model> {
  if @doubt is none { return @models }
  staged = @models.filter(model => @doubt == model.number)
  @committed().flat_map(before => staged.map(after => before.unwitnessed(after, @ear)))
}

// The change that an aid is unsure of is finished if its partner has it too, and otherwise undone,
// unless the partner is too old to know.
fn Memory.settled(self, partner: Memory) -> List<Model> {
  witnessed = @models.filter(model => @doubt != model.number or partner.may_have(model))
  number = @doubt else return witnessed
  too_old = partner.committed().count(model => model.number < number - 1)
  if too_old == 0 { return witnessed }

  // A merge that's cut off can leave the partner's number unseen, and then either may be right. One
  // that's in doubt itself may have staged this aid's last change.
  is_certain = too_old == partner.committed().size
  @unwitnessed() + witnessed.filter(model => not is_certain or partner.may_have(model))
}

fn Day.back_up(edit self, ear: Int) {
  file = file_of(names[ear])
  @log.add("backup {@backups.size} is made\n")
  @backups.push(Backup { file, memory: @memory(ear) })
}

fn stored_number() -> Int {
  file = file_of("left")
  file.cut_text(`"number": `).1?.cut(',').0.to_int() else panic("{file}")
}

type Mishap = damaged | replaced | restored

fn Day.suffer(edit self, mishap: Mishap, ear: Int) {
  @log.add("the {names[ear]} aid is {mishap}\n")
  survivor = @memory(1 - ear)
  var expected = survivor.unwitnessed().map(model => model.rebuilt(ear))
  var mending: Text = "status"
  match mishap {
    :damaged => damage(names[ear])
    :replaced => {
      remove_file(aid_file(names[ear]))
      [left, right] = refusal("pair --left-ceiling 0 --right-ceiling 0")
          .words()
          .filter_map(word => word.to_int())
        else panic("the refusal names both ceilings")
      mending = "pair --left-ceiling {left} --right-ceiling {right}"
    }
    :restored => {
      backup = @pick(@backups.filter(one => one.memory.ear == ear))
      write_file(aid_file(names[ear]), backup.file)
      (left, right) = if ear == 0 { (backup.memory, survivor) } else { (survivor, backup.memory) }
      expected = left.settled(right)
        .flat_map(one => right.settled(left).map(other => reconciled(one, other)))
    }
  }

  // The runs that mend it are cut off too.
  for _ in 0..2 {
    _ = run_stopped(mending, @pick(Stop.all), @rng.between(1, last_merge_and_save_operation))
  }

  _ = run_command(mending)

  // A merge with an old copy that's cut off may be finished quietly, and then takes another number.
  if mishap is :restored {
    number = stored_number()
    expected = expected
      .filter(model => model.number <= number <= model.number + 2)
      .map(model => Model { ..model, number })
  }

  @narrow(expected)
  expect @seen.all(seen => seen.doubt is none)
  @doubted.clear()
}

// Returns the mishaps that came while an aid was in doubt.
fn play_day_of_mishaps(seed: Int, habit: Habit = :plain) -> List<Mishap> {
  var day = Day(seed, habit), in_doubt = List<Mishap>()
  for ear in 0..2 { day.back_up(ear) }
  for _ in 0..24 {
    day.play_any()
    if day.rng.chance(0.3) { day.back_up(day.rng.below(2)) }
    is_in_doubt = day.seen.any(seen => seen.doubt is not none)
    if day.rng.chance(if is_in_doubt { 0.4 } else { 0.1 }) {
      mishap = day.pick(Mishap.all)
      if is_in_doubt { in_doubt.push(mishap) }
      day.suffer(mishap, day.rng.below(2))
    }
  }

  day.reunite()
  in_doubt
}

test "a damaged file, a blank aid or an old backup can come between any two cuts" (seed: u32)
    with scenarios {
  set_time_limit(120s)
  with_paired_aids(() => { _ = play_day_of_mishaps(seed) })
}

test "damage, blank aids and old backups can come between cuts on a day of many switches" (
  seed: u32,
) with scenarios {
  set_time_limit(120s)
  with_paired_aids(() => { _ = play_day_of_mishaps(seed, :restless) })
}

test "damage, blank aids and old backups can come between cuts on a day of many resets" (seed: u32)
    with scenarios {
  set_time_limit(120s)
  with_paired_aids(() => { _ = play_day_of_mishaps(seed, :fussy) })
}

// This fails if a change to the program's file operations makes the drawn cuts miss its writes.
test "the drawn days do put each mishap after a save that was cut off" with scenarios {
  set_time_limit(120s)
  with_paired_aids(() => {
    var met = List<Mishap>()
    for seed in 0..10 {
      for side in names { remove_file(aid_file(side)) }
      _ = succeed(pair_command)
      met.extend(play_day_of_mishaps(seed))
    }

    for mishap in Mishap.all { expect met.count(one => one == mishap) >= 3 }
  })
}

test "a backup can be from a merge that was cut off with nothing to show for it" with scenarios {
  with_paired_aids(() => { _ = play_day_of_mishaps(1209245488) })
}
