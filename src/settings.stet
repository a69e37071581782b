// The settings of a pair of aids, and how a request changes them when both aids are present.
must only panic explicitly

pub const max_level = 20

pub type Level = Int where 0 <= it <= max_level

// A move of the volume. It's negative for quieter.
pub type Steps = Int where -max_level <= it <= max_level

pub type Side = left | right
pub type Program = everyday | conversation | music | outdoors
pub type Microphone = surround | front | back
pub type NoiseReduction = off | mild | strong
pub type Tone = soft | neutral | bright

// The settings that have to match in both ears.
pub data Paired {
  program: Program = :everyday,
  microphone: Microphone = :surround,
  noise_reduction: NoiseReduction = :mild,
}

// The settings that belong to one ear.
pub data Ear { ceiling: Level, volume: Level, tone: Tone = :neutral } where volume <= ceiling

// What a program has of its own. The ceilings are shared by all four.
pub data Preset {
  microphone: Microphone,
  noise_reduction: NoiseReduction,
  left: Sound,
  right: Sound,
}

pub data Sound { volume: Level, tone: Tone }

// The programs that aren't running, as they were left. One that hasn't been used is none.
pub data Kept {
  everyday: Preset? = none,
  conversation: Preset? = none,
  music: Preset? = none,
  outdoors: Preset? = none,
}

// The running program is in `paired` and the two ears, and nowhere else. No program is above a
// ceiling.
pub data Settings { paired: Paired, left: Ear, right: Ear, kept: Kept = Kept {} }
  where kept.get(paired.program) is none and kept.fits(left.ceiling, right.ceiling)

// What the wearer asks for. A choice that's none leaves its setting as it is.
pub type Request = set(Choices) | step(Steps) | reset

pub data Choices {
  program: Program? = none,
  microphone: Microphone? = none,
  noise_reduction: NoiseReduction? = none,
  left: EarChoices = EarChoices {},
  right: EarChoices = EarChoices {},
}

pub data EarChoices { ceiling: Level? = none, volume: Level? = none, tone: Tone? = none }

pub data AboveCeiling { side: Side, ceiling: Level }

pub fn Side.other(self) -> Side {
  if self is :left { :right } else { :left }
}

// The settings of a newly fitted pair.
pub fn Settings.new(left_ceiling: Level, right_ceiling: Level) -> Settings {
  Settings { paired: Paired {}, left: Ear.new(left_ceiling), right: Ear.new(right_ceiling) }
}

pub fn Ear.new(ceiling: Level) -> Ear { Ear { ceiling, volume: ceiling / 2 } }

pub fn Settings.ear(self, side: Side) -> Ear {
  if side is :left { @left } else { @right }
}

pub fn Preset.sound(self, side: Side) -> Sound {
  if side is :left { @left } else { @right }
}

pub fn Kept.get(self, program: Program) -> Preset? {
  match program {
    :everyday => @everyday
    :conversation => @conversation
    :music => @music
    :outdoors => @outdoors
  }
}

fn Kept.replacing(self, program: Program, preset: Preset?) -> Kept {
  match program {
    :everyday => Kept { ..self, everyday: preset }
    :conversation => Kept { ..self, conversation: preset }
    :music => Kept { ..self, music: preset }
    :outdoors => Kept { ..self, outdoors: preset }
  }
}

fn Kept.fits(self, left_ceiling: Level, right_ceiling: Level) -> Bool {
  is_under(@everyday, left_ceiling, right_ceiling)
    and is_under(@conversation, left_ceiling, right_ceiling)
    and is_under(@music, left_ceiling, right_ceiling)
    and is_under(@outdoors, left_ceiling, right_ceiling)
}

fn is_under(preset: Preset?, left_ceiling: Level, right_ceiling: Level) -> Bool {
  if preset is some(used) {
    used.left.volume <= left_ceiling and used.right.volume <= right_ceiling
  } else {
    true
  }
}

fn Kept.under(self, left_ceiling: Level, right_ceiling: Level) -> Kept {
  Kept {
    everyday: @everyday.map(preset => preset.under(left_ceiling, right_ceiling)),
    conversation: @conversation.map(preset => preset.under(left_ceiling, right_ceiling)),
    music: @music.map(preset => preset.under(left_ceiling, right_ceiling)),
    outdoors: @outdoors.map(preset => preset.under(left_ceiling, right_ceiling)),
  }
}

fn Preset.under(self, left_ceiling: Level, right_ceiling: Level) -> Preset {
  Preset {
    ..self,
    left: Sound { ..@left, volume: min(@left.volume, left_ceiling) },
    right: Sound { ..@right, volume: min(@right.volume, right_ceiling) },
  }
}

// That program's settings, whether or not it's running. It's none if it hasn't been used.
pub fn Settings.preset(self, program: Program) -> Preset? {
  if program != @paired.program { return @kept.get(program) }
  Preset {
    microphone: @paired.microphone,
    noise_reduction: @paired.noise_reduction,
    left: Sound { volume: @left.volume, tone: @left.tone },
    right: Sound { volume: @right.volume, tone: @right.tone },
  }
}

// The running program gets these ears, and the others come down to their ceilings.
pub fn Settings.with_ears(self, left: Ear, right: Ear) -> Settings {
  Settings { ..self, left, right, kept: @kept.under(left.ceiling, right.ceiling) }
}

// The same, with the program that `earlier` ran, if this has no record of it.
pub fn Settings.keeping(self, earlier: Settings) -> Settings {
  program = earlier.paired.program
  if @preset(program) is not none { return self }
  kept = @kept.replacing(program, earlier.preset(program))
  Settings { ..self, kept: kept.under(@left.ceiling, @right.ceiling) }
}

// Brings a program back as it was left. One that hasn't been used starts as a copy of this one.
fn Settings.switched(self, program: Program) -> Settings {
  kept = @kept.replacing(@paired.program, @preset(@paired.program)).replacing(program, none)
  next = @preset(program)
    else return Settings { ..self, paired: Paired { ..@paired, program }, kept }
  Settings {
    paired: Paired { program, microphone: next.microphone, noise_reduction: next.noise_reduction },
    left: Ear { ..@left, volume: next.left.volume, tone: next.left.tone },
    right: Ear { ..@right, volume: next.right.volume, tone: next.right.tone },
    kept,
  }
}

pub fn Choices.ear(self, side: Side) -> EarChoices {
  if side is :left { @left } else { @right }
}

pub fn Choices.has_paired(self) -> Bool {
  @program is not none or @microphone is not none or @noise_reduction is not none
}

pub fn Settings.changed(self, request: Request) -> Settings {
  // The volume buttons always work, and move nothing but the two volumes.
  claim if request is :step(steps) {
    succeeds
      and result == Settings { ..self, left: @left.stepped(steps), right: @right.stepped(steps) }
  }

  // Only a volume above its ceiling is refused.
  claim if request is :set(choices) {
    fails == (is_too_loud(@left, choices.left) or is_too_loud(@right, choices.right))
  }

  // Each setting becomes what was chosen, or else what the chosen program had. If that hasn't been
  // used, it's what the running one had.
  claim if request is :set(choices) and succeeds {
    program = choices.program else @paired.program
    (@preset(program) else @preset(@paired.program)) is some(had)
      and result.paired.program == program
      and result.paired.microphone == (choices.microphone else had.microphone)
      and result.paired.noise_reduction == (choices.noise_reduction else had.noise_reduction)
      and is_as_chosen(sounding(@left, had.left), choices.left, result.left)
      and is_as_chosen(sounding(@right, had.right), choices.right, result.right)
  }

  // A reset always works, and gives the running program a new pair's settings.
  claim if request is :reset {
    succeeds
      and result.paired.microphone == :surround
      and result.paired.noise_reduction == :mild
      and (every side: Side {
        result.ear(side).volume == @ear(side).ceiling / 2 and result.ear(side).tone == :neutral
      })
  }

  // It changes no ceiling and no other program, and the same one goes on running.
  claim if request is :reset and succeeds {
    has_same_program_and_ceilings(self, result) and result.kept == @kept
  }

  claim if succeeds { spares_idle_programs(self, result) }

  match request {
    :step(steps) => Settings { ..self, left: @left.stepped(steps), right: @right.stepped(steps) }
    :set(choices) => @switched(choices.program else @paired.program).chosen(choices)
    :reset => Settings {
      ..self,
      paired: Paired { program: @paired.program },
      left: Ear.new(@left.ceiling),
      right: Ear.new(@right.ceiling),
    }
  }
}

// Applies the choices to the running program.
fn Settings.chosen(self, choices: Choices) -> Settings {
  paired = Paired {
    ..@paired,
    microphone: choices.microphone else @paired.microphone,
    noise_reduction: choices.noise_reduction else @paired.noise_reduction,
  }

  Settings { ..self, paired }.with_ears(
    @left.chosen(:left, choices.left),
    @right.chosen(:right, choices.right),
  )
}

spec fn sounding(ear: Ear, sound: Sound) -> Ear {
  Ear { ..ear, volume: sound.volume, tone: sound.tone }
}

pub spec fn has_same_program_and_ceilings(before: Settings, after: Settings) -> Bool {
  after.paired.program == before.paired.program
    and after.left.ceiling == before.left.ceiling
    and after.right.ceiling == before.right.ceiling
}

// Each program that isn't running afterwards is as it was, but for a volume that's above a ceiling.
pub spec fn spares_idle_programs(before: Settings, after: Settings) -> Bool {
  every program: Program {
    if program != after.paired.program {
      is_only_turned_down(before.preset(program), after.preset(program), after)
    }
  }
}

pub spec fn is_only_turned_down(before: Preset?, after: Preset?, limits: Settings) -> Bool {
  (some(was), some(now)) = (before, after) else return before is none and after is none
  now.microphone == was.microphone
    and now.noise_reduction == was.noise_reduction
    and now.left.tone == was.left.tone
    and now.right.tone == was.right.tone
    and now.left.volume == min(was.left.volume, limits.left.ceiling)
    and now.right.volume == min(was.right.volume, limits.right.ceiling)
}

pub proof fn no_program_is_above_a_ceiling(settings: Settings, program: Program, side: Side) {
  claim if settings.preset(program) is some(used) {
    used.sound(side).volume <= settings.ear(side).ceiling
  }
}

// Whatever is set on another program, the first one sounds the same when the wearer comes back to
// it, unless a ceiling has come down below its volume.
pub proof fn a_program_comes_back_as_it_was_left(first: Settings, choices: Choices, side: Side) {
  require choices.program is some(other) and other != first.paired.program

  claim if first.changed(:set(choices)) returns away {
    away.changed(:set(Choices { program: first.paired.program })) returns back
      and back.paired == first.paired
      and back.ear(side).tone == first.ear(side).tone
      and back.ear(side).volume == min(first.ear(side).volume, away.ear(side).ceiling)
  }
}

pub proof fn a_second_reset_has_nothing_to_change(first: Settings) {
  claim first.changed(:reset) returns once and once.changed(:reset) returns twice and twice == once
}

pub spec fn is_too_loud(before: Ear, choices: EarChoices) -> Bool {
  choices.volume is some(volume) and volume > (choices.ceiling else before.ceiling)
}

pub spec fn is_as_chosen(before: Ear, choices: EarChoices, after: Ear) -> Bool {
  after.ceiling == (choices.ceiling else before.ceiling)
    and after.volume == (choices.volume else min(before.volume, after.ceiling))
    and after.tone == (choices.tone else before.tone)
}

// Like a volume button, this stops at either end of the ear's range.
pub fn Ear.stepped(self, steps: Steps) -> Ear {
  claim result == Ear { ..self, volume: max(0, min(@volume + steps, @ceiling)) }

  Ear { ..self, volume: (@volume + steps).clamp(0, @ceiling) }
}

// A ceiling that's lowered takes the volume down with it.
pub fn Ear.with_ceiling(self, ceiling: Level) -> Ear {
  Ear { ..self, ceiling, volume: min(@volume, ceiling) }
}

// No louder than `other`, and under no higher a ceiling.
pub fn Ear.at_most(self, other: Ear) -> Ear {
  Ear { ..self, ceiling: min(@ceiling, other.ceiling), volume: min(@volume, other.volume) }
}

pub fn Ear.chosen(self, side: Side, choices: EarChoices) -> Ear {
  ceiling = choices.ceiling else @ceiling
  volume = choices.volume else @with_ceiling(ceiling).volume
  if volume > ceiling { fail AboveCeiling { side, ceiling } }
  Ear { ceiling, volume, tone: choices.tone else @tone }
}
