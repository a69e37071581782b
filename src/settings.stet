// The settings of a pair of aids, and how a request changes them when both aids are present.
must only panic explicitly

pub const max_level = 20

pub type Level = Int where 0 <= it <= max_level

// A move of the volume. It's negative for quieter.
pub type Steps = Int where -max_level <= it <= max_level

pub type Side = left | right
pub type Program = everyday | conversation | music | outdoors
pub type Microphone = surround | front | back
pub type NoiseReduction = off | mild | strong
pub type Tone = soft | neutral | bright

// The settings that have to match in both ears.
pub data Paired {
  program: Program = :everyday,
  microphone: Microphone = :surround,
  noise_reduction: NoiseReduction = :mild,
}

// The settings that belong to one ear.
pub data Ear { ceiling: Level, volume: Level, tone: Tone = :neutral } where volume <= ceiling

pub data Settings { paired: Paired, left: Ear, right: Ear }

// What the wearer asks for. A choice that's none leaves its setting as it is.
pub type Request = set(Choices) | step(Steps)

pub data Choices {
  program: Program? = none,
  microphone: Microphone? = none,
  noise_reduction: NoiseReduction? = none,
  left: EarChoices = EarChoices {},
  right: EarChoices = EarChoices {},
}

pub data EarChoices { ceiling: Level? = none, volume: Level? = none, tone: Tone? = none }

pub data AboveCeiling { side: Side, ceiling: Level }

pub fn Side.other(self) -> Side {
  if self is :left { :right } else { :left }
}

// The settings of a newly fitted pair.
pub fn Settings.new(left_ceiling: Level, right_ceiling: Level) -> Settings {
  Settings {
    paired: Paired {},
    left: Ear { ceiling: left_ceiling, volume: left_ceiling / 2 },
    right: Ear { ceiling: right_ceiling, volume: right_ceiling / 2 },
  }
}

pub fn Settings.ear(self, side: Side) -> Ear {
  if side is :left { @left } else { @right }
}

pub fn Choices.ear(self, side: Side) -> EarChoices {
  if side is :left { @left } else { @right }
}

pub fn Choices.has_paired(self) -> Bool {
  @program is not none or @microphone is not none or @noise_reduction is not none
}

pub fn Settings.changed(self, request: Request) -> Settings {
  // The volume buttons always work, and move nothing but the two volumes.
  claim if request is :step(steps) {
    succeeds
      and result == Settings { ..self, left: @left.stepped(steps), right: @right.stepped(steps) }
  }

  // Each setting becomes what was chosen, or else stays. Only a volume above its ceiling is
  // refused.
  claim if request is :set(choices) {
    fails == (is_too_loud(@left, choices.left) or is_too_loud(@right, choices.right))
  }

  claim if request is :set(choices) and succeeds {
    result.paired.program == (choices.program else @paired.program)
      and result.paired.microphone == (choices.microphone else @paired.microphone)
      and result.paired.noise_reduction == (choices.noise_reduction else @paired.noise_reduction)
      and is_as_chosen(@left, choices.left, result.left)
      and is_as_chosen(@right, choices.right, result.right)
  }

  match request {
    :step(steps) => Settings { ..self, left: @left.stepped(steps), right: @right.stepped(steps) }
    :set(choices) => Settings {
      paired: Paired {
        program: choices.program else @paired.program,
        microphone: choices.microphone else @paired.microphone,
        noise_reduction: choices.noise_reduction else @paired.noise_reduction,
      },
      left: @left.chosen(:left, choices.left),
      right: @right.chosen(:right, choices.right),
    }
  }
}

pub spec fn is_too_loud(before: Ear, choices: EarChoices) -> Bool {
  choices.volume is some(volume) and volume > (choices.ceiling else before.ceiling)
}

pub spec fn is_as_chosen(before: Ear, choices: EarChoices, after: Ear) -> Bool {
  after.ceiling == (choices.ceiling else before.ceiling)
    and after.volume == (choices.volume else min(before.volume, after.ceiling))
    and after.tone == (choices.tone else before.tone)
}

// Like a volume button, this stops at either end of the ear's range.
pub fn Ear.stepped(self, steps: Steps) -> Ear {
  claim result == Ear { ..self, volume: max(0, min(@volume + steps, @ceiling)) }

  Ear { ..self, volume: (@volume + steps).clamp(0, @ceiling) }
}

// A ceiling that's lowered takes the volume down with it.
pub fn Ear.with_ceiling(self, ceiling: Level) -> Ear {
  Ear { ..self, ceiling, volume: min(@volume, ceiling) }
}

// No louder than `other`, and under no higher a ceiling.
pub fn Ear.at_most(self, other: Ear) -> Ear {
  Ear { ..self, ceiling: min(@ceiling, other.ceiling), volume: min(@volume, other.volume) }
}

pub fn Ear.chosen(self, side: Side, choices: EarChoices) -> Ear {
  ceiling = choices.ceiling else @ceiling
  volume = choices.volume else @with_ceiling(ceiling).volume
  if volume > ceiling { fail AboveCeiling { side, ceiling } }
  Ear { ceiling, volume, tone: choices.tone else @tone }
}
