// Long days in which most runs are cut off, checked against every state that the plain model could
// be in. A cut run may have done its work or not, but only all of it, and only once.
import random { Rng }
import server/scenarios
import ./plain { Choice, Heard, Model, Reach, Tone, Wish, command, heard, names }
import ./scenes { Stop, run_stopped, succeed, with_paired_aids }

// What an aid runs with the other out of reach, and the number of the change that it's unsure of.
data Seen { heard: Heard, doubt: Int? }

fn see(ear: Int) -> Seen {
  output = succeed("--{names[1 - ear]} nowhere status")
  doubt = output.cut_text("can't tell whether change ").1?.cut(' ').0
  Seen {
    heard: heard(output, ear),
    doubt: doubt.map(digits => digits.to_int() else panic("{output}")),
  }
}

// An aid in doubt may be quieter than the model, or standalone, but keeps what was set on it alone.
fn Seen.fits(self, model: Model, ear: Int) -> Bool {
  if @doubt is none { return @heard == model.heard(ear) }
  (sound, most, apart) = (@heard.sound, model.sound(ear), model.apart[ear])
  (@heard.paired is none or @heard.paired == model.paired)
    and sound.volume <= sound.ceiling <= most.ceiling
    and sound.volume <= most.volume
    and sound.volume == (apart.volume else sound.volume)
    and sound.tone == (apart.tone else sound.tone)
}

data Run { reach: Reach, wish: Wish, stop: Stop?, code: Int? }

// `possible` has each state that fits all that's been seen and reported. `log` is for a failure.
type Day { rng: Rng, seen: [Seen; 2], possible: List<Model> = [Model {}], log: Text = "" }

fn Day.new(seed: Int) -> Day { Day { rng: random.new(seed), seen: [see(0), see(1)] } }

// The states in which the run hasn't granted its wish, and those in which it has.
fn Day.outcomes(self, model: Model, run: Run) -> (List<Model>, List<Model>) {
  if run.reach.ears() is [ear] {
    return ([model], [model.alone(ear, @seen[ear].heard.sound, run.wish)].filter_map(next => next))
  }

  reunited = model.reunited()
  var granted: List<Model?> = [reunited.together(run.wish)]
  stop = run.stop else return ([reunited], granted.filter_map(next => next))

  // An aid whose partner left before the request carries it out alone, merged or not.
  for ear in 0..2 {
    if not stop.lost.has(names[1 - ear]) { continue }
    granted.push(model.alone(ear, @seen[ear].heard.sound, run.wish))
    for base in [model, reunited] { granted.push(base.alone(ear, base.sound(ear), run.wish)) }
  }

  ([model, reunited], granted.filter_map(next => next))
}

fn Day.play(edit self, reach: Reach, wish: Wish, stop: Stop?) {
  // A save makes about 50 file operations, and one that follows a merge about 90.
  operation = @rng.between(1, if reach is :both { 90 } else { 25 })
  (code, stopped) = run_stopped(command(reach, wish), stop, operation)
  run = Run { reach, wish, stop: stopped, code }
  @log.add("{command(reach, wish)}: {[stopped]} at {operation}, exit {[code]}\n")

  // The outcome is only unknown if no aid stayed to record it.
  if code == 3 {
    expect stopped is some(cut) and reach.ears().all(ear => cut.lost.has(names[ear]))
  }

  var possible = List<Model>()
  for model in @possible {
    (refused, granted) = @outcomes(model, run)
    if code != 1 { possible.extend(granted) }
    if code != 0 and (stopped is not none or granted.is_empty()) { possible.extend(refused) }
  }

  @narrow(possible)
}

// Looks at each aid alone, and keeps the states that explain both.
fn Day.narrow(edit self, possible: [Model]) {
  @seen = [see(0), see(1)]
  @possible.clear()
  for model in possible {
    if @seen[0].fits(model, 0) and @seen[1].fits(model, 1) { @possible.push_unique(model) }
  }

  if @possible.is_empty() {
    panic("{@log}The aids run {@seen}, which fits none of {possible}")
  }
}

fn Day.reunite(edit self) {
  @play(:both, :look, none)
  expect @seen.all(seen => seen.doubt is none)
}

fn Day.pick<T: Copy>(edit self, items: [T]) -> T { items[@rng.below(items.size)] }

// Small steps leave room in the range, where a step that's lost or doubled shows.
fn Day.draw_wish(edit self, reach: Reach) -> Wish {
  ear = if @rng.chance(0.9) { @pick(reach.ears()) } else { @rng.below(2) }
  amount = @rng.between(1, 12)
  steps = if @rng.chance(0.8) { @rng.between(1, 2) } else { amount }
  tone = @pick(Tone.all)
  var wishes: List<Wish> = [
    :look,
    :up(steps),
    :up(steps),
    :down(steps),
    :down(steps),
    :volume(ear, amount),
    :tone(ear, tone),
  ]
  if reach is :both or @rng.chance(0.1) {
    wishes.extend([:choose(@pick(Choice.all)), :choose(@pick(Choice.all)), :ceiling(ear, amount)])
  }

  @pick(wishes)
}

fn Day.play_any(edit self) {
  reach = @pick([Reach.both, :both, :left_only, :right_only])
  wish = @draw_wish(reach)
  stop = if reach is :both or @rng.chance(0.3) { some(@pick(Stop.all)) } else { none }
  @play(reach, wish, stop)
}

test "over many cuts, solo volumes and tones last, and each step counts once" (seed: u32)
    with scenarios {
  set_time_limit(120s)
  with_paired_aids(() => {
    var day = Day(seed)
    for _ in 0..24 { day.play_any() }
    day.reunite()
  })
}
