// A plain model of a pair, written from README.md and NOTES.md, and the words for driving the real
// one beside it. It shares no code with the program.

pub table Reach | options: Str {
  both          | ""
  left_only     | "--right nowhere"
  right_only    | "--left nowhere"
}

pub table Reach.ears(self) -> List<Int> {
  :both       => [0, 1]
  :left_only  => [0]
  :right_only => [1]
}

// A value for one of the three paired settings.
pub table Choice | setting: Int | option: Str {
  everyday       | 0            | "--program"
  conversation   | 0            | "--program"
  music          | 0            | "--program"
  outdoors       | 0            | "--program"
  surround       | 1            | "--microphone"
  front          | 1            | "--microphone"
  back           | 1            | "--microphone"
  off            | 2            | "--noise-reduction"
  mild           | 2            | "--noise-reduction"
  strong         | 2            | "--noise-reduction"
}

pub type Tone = soft | neutral | bright
pub type Amount = Int where 1 <= it <= 12
pub type Ear = Int where 0 <= it <= 1

pub type Wish =
  | look
  | up(Amount)
  | down(Amount)
  | choose(Choice)
  | volume(Ear, Amount)
  | tone(Ear, Tone)
  | ceiling(Ear, Amount)
  | reset

pub const names: List<Text> = ["left", "right"]

pub fn command(reach: Reach, wish: Wish) -> Text {
  words = match wish {
    :look => "status"
    :up(amount) => "louder {amount}"
    :down(amount) => "quieter {amount}"
    :choose(choice) => "set {choice.option} {choice.name}"
    :volume(ear, amount) => "set --{names[ear]}-volume {amount}"
    :tone(ear, tone) => "set --{names[ear]}-tone {tone}"
    :ceiling(ear, amount) => "set --{names[ear]}-ceiling {amount}"
    :reset => "reset"
  }

  "-q {reach.options} {words}"
}

pub data Sound { volume: Int, ceiling: Int, tone: Tone = :neutral }

fn Sound.turned(self, steps: Int) -> Sound {
  Sound { ..self, volume: max(0, min(@volume + steps, @ceiling)) }
}

// What one aid runs. `paired` is none for the standalone program.
pub data Heard { paired: [Choice; 3]?, sound: Sound }

pub fn heard(output: Str, ear: Int) -> Heard {
  status = output.lines().first_where(line => line.starts_with("{names[ear]}:"))
    else panic("no status: {output}")
  line = status.replace(",", "").replace(";", "")
  [_, program, _, _, microphone, _, _, noise, _, volume, _, ceiling, _, tone] =
    line.words().list() else panic("not a status: {output}")
  Heard {
    paired: if program == "standalone" {
      none
    } else {
      some([choice_named(program), choice_named(microphone), choice_named(noise)])
    },
    sound: Sound {
      volume: volume.to_int() else panic("not a volume"),
      ceiling: ceiling.to_int() else panic("not a ceiling"),
      tone: Tone.from_name(tone) else panic("not a tone"),
    },
  }
}

fn choice_named(name: Str) -> Choice { Choice.from_name(name) else panic("not a setting: {name}") }

// What was done to one aid since the two were last together.
// `pressed_unsure` is the part of `pressed` from its present doubt.
pub data Apart {
  volume: Int? = none,
  pressed: Int = 0,
  tone: Tone? = none,
  pressed_unsure: Int = 0,
}

// A program that isn't running.
pub data Shelved { paired: [Choice; 3], sounds: [Sound; 2] }

fn Shelved.line(self) -> Text {
  [left, right] = @sounds
  "microphone {@paired[1].name}, noise reduction {@paired[2].name}; "
    + "left volume {left.volume}, tone {left.tone}; right volume {right.volume}, tone {right.tone}\n"
}

// The pair as one value, which nothing interrupts. `number` counts its changes.
pub data Model {
  number: Int = 1,
  paired: [Choice; 3] = [:everyday, :surround, :mild],
  agreed: [Sound; 2] = [Sound { volume: 6, ceiling: 12 }, Sound { volume: 4, ceiling: 8 }],
  apart: [Apart; 2] = [Apart {}, Apart {}],
  shelf: [Shelved?; 4] = [none, none, none, none],
}

fn Model.switch(edit self, program: Choice) {
  @shelf[Int(@paired[0])] = Shelved { paired: @paired, sounds: @agreed }
  @paired[0] = program
  back = @shelf[Int(program)].take() else return
  @paired = back.paired
  @agreed = back.sounds
}

// Every program is under the running one's ceilings.
fn Model.share_ceilings(edit self) {
  for edit place in @shelf {
    if edit place is some(shelved) {
      for ear, edit sound in shelved.sounds {
        sound = Sound { ..sound, ceiling: @agreed[ear].ceiling }.turned(0)
      }
    }
  }
}

pub fn Model.sound(self, ear: Int) -> Sound {
  (agreed, apart) = (@agreed[ear], @apart[ear])
  Sound { ..agreed, volume: apart.volume else agreed.volume, tone: apart.tone else agreed.tone }
}

pub fn Model.heard(self, ear: Int) -> Heard { Heard { paired: @paired, sound: @sound(ear) } }

// What `programs` prints, if the aids at `ears` are in reach and in no doubt.
pub fn Model.listing(self, ears: [Int]) -> Text {
  var running = Shelved { paired: @paired, sounds: @agreed }, text = ""
  for ear in ears { running.sounds[ear] = @sound(ear) }
  for at, place in @shelf {
    is_running = at == Int(@paired[0])
    text.add(Choice.all[at].name + if is_running { " (running): " } else { ": " })
    text.add((if is_running { some(running) } else { place })?.line() else "not used yet\n")
  }

  text
}

// How a change from this pair's agreed settings to those of `next` is named.
pub fn Model.change_name(self, next: Model) -> Text {
  var rows = List<(Text, Text, Text)>()
  for at, setting in ["program", "microphone", "noise reduction"] {
    rows.push((setting, @paired[at].name, next.paired[at].name))
  }

  for ear, name in names {
    (was, now) = (@agreed[ear], next.agreed[ear])
    rows.push(("{name} ceiling", "{was.ceiling}", "{now.ceiling}"))
    rows.push(("{name} volume", "{was.volume}", "{now.volume}"))
    rows.push(("{name} tone", was.tone.name, now.tone.name))
  }

  parts = rows.filter(row => row.1 != row.2).map(row => "{row.0} from {row.1} to {row.2}")
  "change {next.number}" + if parts.is_empty() { "" } else { " ({parts.join(", ")})" }
}

// That aid hears how a change ended, so steps up that only made up for its doubt aren't passed on.
pub fn Model.told(self, ear: Int) -> Model {
  var next = Model { ..self }
  edit apart = next.apart[ear]
  above = max(@sound(ear).volume - @agreed[ear].volume, 0)
  if apart.pressed_unsure > 0 and apart.pressed > above { apart.pressed = above }
  apart.pressed_unsure = 0
  next
}

pub fn Model.reunited(self) -> Model {
  var next = Model { ..self, apart: [Apart {}, Apart {}] }
  for ear in 0..2 {
    other = 1 - ear
    pressed = if @apart[ear].volume is none { @told(other).apart[other].pressed } else { 0 }
    risen = @sound(other).volume - @agreed[other].volume
    steps = if pressed > 0 { risen.clamp(0, pressed) } else { pressed }
    next.agreed[ear] = @sound(ear).turned(steps)
  }

  if @apart != next.apart { next.number += 1 }
  next
}

// The wish of aids that have been reunited, or none if it's refused.
pub fn Model.together(self, wish: Wish) -> Model? {
  var next = Model { ..self }
  match wish {
    :look => {}
    :up(amount) => for edit sound in next.agreed { sound = sound.turned(amount) }
    :down(amount) => for edit sound in next.agreed { sound = sound.turned(-amount) }
    :choose(choice) if choice.setting == 0 => next.switch(choice)
    :choose(choice) => next.paired[choice.setting] = choice
    :volume(ear, amount) => {
      if amount > @agreed[ear].ceiling { return none }
      next.agreed[ear].volume = amount
    }
    :tone(ear, tone) => next.agreed[ear].tone = tone
    :ceiling(ear, amount) => next.agreed[ear] = Sound { ..@agreed[ear], ceiling: amount }.turned(0)
    :reset => {
      next.paired = [@paired[0], :surround, :mild]
      for edit sound in next.agreed {
        sound = Sound { ..sound, volume: sound.ceiling / 2, tone: :neutral }
      }
    }
  }

  next.share_ceilings()
  if next != self { next.number += 1 }
  next
}

// The wish of one aid alone, whose wearer hears `from`, or none if it's refused.
pub fn Model.alone(self, own: Int, from: Sound, wish: Wish, is_unsure: Bool = false) -> Model? {
  var apart = @apart[own]
  match wish {
    :look => {}
    :up(amount) | :down(amount) => {
      volume = from.turned(if wish is :up(_) { amount } else { -amount }).volume
      apart = Apart { ..apart, volume, pressed: apart.pressed + volume - from.volume }
      if is_unsure { apart.pressed_unsure += volume - from.volume }
    }
    :volume(ear, amount) if ear == own and amount <= from.ceiling => apart = Apart {
      ..apart,
      volume: amount,
      pressed: 0,
      pressed_unsure: 0,
    }
    :tone(ear, tone) if ear == own => apart.tone = tone
    :reset => apart = Apart { volume: from.ceiling / 2, tone: :neutral }
    else => return none
  }

  var next = Model { ..self }
  next.apart[own] = apart
  next
}

// A whole run that isn't cut off. Returns false if the wish is refused.
pub fn Model.run(edit self, reach: Reach, wish: Wish) -> Bool {
  if reach is :both { self = @reunited() }
  granted = match reach.ears() {
    [ear] => @alone(ear, @sound(ear), wish)
    else => @together(wish)
  }

  self = granted else return false
  true
}

// What the aid at `ear` makes of a change to `staged`, once nothing can show how that ended.
pub fn Model.unwitnessed(self, staged: Model, ear: Int) -> Model {
  var next = Model { ..staged }
  for at, edit sound in next.agreed {
    sound.ceiling = min(sound.ceiling, @agreed[at].ceiling)
    sound.volume = min(sound.volume, @agreed[at].volume)
  }

  next.share_ceilings()
  if @apart[ear].volume is not none {
    next.apart[ear].volume = min(@sound(ear).volume, staged.sound(ear).volume)
  }

  next
}

// The reunion after one aid's memory is damaged, or a blank aid takes its place.
pub fn Model.rebuilt(self, ear: Int) -> Model {
  var next = Model { ..self }
  next.apart[ear] = Apart {}
  next.reunited()
}

pub fn Model.agrees_with(self, other: Model) -> Bool {
  Model { ..self, apart: other.apart } == other
}

// The reunion of two aids that remember the pair differently, as when one comes from a backup.
pub fn reconciled(left: Model, right: Model) -> Model {
  if left.agrees_with(right) {
    return Model { ..left, apart: [left.apart[0], right.apart[1]] }.reunited()
  }

  (later, older_ear) = if right.number > left.number { (right, 0) } else { (left, 1) }
  var agreed = [left.sound(0), right.sound(1)]
  agreed[older_ear].volume = min(agreed[older_ear].volume, later.agreed[older_ear].volume)
  if left.paired[0] != right.paired[0] { agreed[older_ear].tone = later.agreed[older_ear].tone }
  for ear in 0..2 {
    ceiling = min(left.agreed[ear].ceiling, right.agreed[ear].ceiling)
    agreed[ear] = Sound { ..agreed[ear], ceiling }.turned(0)
  }

  var next = Model { number: later.number + 1, paired: later.paired, agreed, shelf: later.shelf }
  next.share_ceilings()
  next
}
