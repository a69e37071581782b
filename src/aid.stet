// What one aid remembers, and what it runs when that's all it has to go by.
must only panic explicitly

import ./settings {
  Choices, Ear, EarChoices, Level, Paired, Program, Request, Settings, Side, Steps, Tone,
  is_as_chosen, is_only_turned_down, is_too_loud, max_level, spares_idle_programs,
}

// Settings for the whole pair, of which each aid keeps a copy. Each change takes the next number.
pub data Agreement { number: Int, settings: Settings }

// What the wearer has adjusted on this aid alone. `steps` is how far the buttons moved the volume,
// and `steps_to_pass_on` says how much of that the partner may follow.
pub data Solo { volume: Level? = none, steps: Steps = 0, tone: Tone? = none }

// An agreement, and the solo adjustments that aren't part of it yet.
pub data Version { agreed: Agreement, solo: Solo = Solo {} }

// `staged` is a change that this aid has been given, without yet hearing how the save ended. It
// already includes the solo adjustments in `current`. Those made since then go into both versions,
// so they count exactly once, whichever version is kept.
pub data Aid { side: Side, current: Version, staged: Version? = none }
  where current.fits(side)
    and if staged is some(next) {
      next.fits(side) and next.agreed.number > current.agreed.number
    }

pub type Mode = standalone | paired(Paired)

// The standalone program uses nothing that depends on the other ear.
pub const standalone_microphone: settings.Microphone = :surround
pub const standalone_noise_reduction: settings.NoiseReduction = :off

pub data Running { mode: Mode, ear: Ear }

// Why an aid won't carry out a request without its partner.
pub table NeedsPartner | reason: Str {
  paired_setting       | "the program, microphone and noise reduction have to match in both ears"
  ceiling              | "each aid keeps a copy of both ceilings"
  other_ear            | "that setting belongs to the other ear"
}

pub fn Version.ceiling(self, side: Side) -> Level { @agreed.settings.ear(side).ceiling }

fn Version.fits(self, side: Side) -> Bool {
  if @solo.volume is some(volume) { volume <= @ceiling(side) } else { true }
}

fn Version.ear(self, side: Side) -> Ear {
  require @fits(side)

  ear = @agreed.settings.ear(side)
  Ear { ..ear, volume: @solo.volume else ear.volume, tone: @solo.tone else ear.tone }
}

// Steps up may only have made up for a fall that the partner didn't share, so they count no further
// than this ear is above its agreed volume. Steps down count in full.
fn Version.steps_to_pass_on(self, side: Side) -> Steps {
  require @fits(side)

  above = max(@ear(side).volume - @agreed.settings.ear(side).volume, 0)
  min(@solo.steps, above)
}

// The version that's kept when a doubt ends. Steps that only made up for the lower volume that it
// brought are forgotten, so they can't cancel later steps down.
fn Version.after_doubt(self, side: Side, steps_in_doubt: Steps) -> Version {
  require @fits(side)

  if steps_in_doubt <= 0 { return self }
  Version { ..self, solo: Solo { ..@solo, steps: @steps_to_pass_on(side) } }
}

pub fn Aid.steps_to_pass_on(self) -> Steps { @current.steps_to_pass_on(@side) }

pub fn Aid.running(self) -> Running {
  // An aid runs its standalone program exactly when it doesn't know how a paired change ended.
  claim (result.mode is :standalone)
    == (@staged is some(next) and next.agreed.settings.paired != @current.agreed.settings.paired)
  claim if result.mode is :paired(paired) { paired == @current.agreed.settings.paired }

  // It stays under its ceiling, whichever way that change ended.
  claim result.ear.volume <= @current.ceiling(@side)
  claim if @staged is some(next) { result.ear.volume <= next.ceiling(@side) }

  ear = @current.ear(@side)
  paired = @current.agreed.settings.paired
  staged = @staged else return Running { mode: :paired(paired), ear }
  Running {
    mode: if staged.agreed.settings.paired == paired { :paired(paired) } else { :standalone },
    ear: ear.at_most(staged.ear(@side)),
  }
}

// What this aid has committed, with its solo adjustments. The partner hasn't followed them yet.
pub fn Aid.own_settings(self) -> Settings {
  (agreed, ear) = (@current.agreed.settings, @current.ear(@side))
  if @side is :left {
    agreed.with_ears(ear, agreed.right)
  } else {
    agreed.with_ears(agreed.left, ear)
  }
}

pub fn Aid.staging(self, next: Agreement) -> Aid {
  require next.number > @current.agreed.number

  Aid { ..self, staged: Version { agreed: next } }
}

pub fn Aid.staged_change(self) -> Agreement? { @staged?.agreed }

// Whether this aid was ever given the change, as far as its memory shows.
pub fn Aid.has_received(self, change: Agreement) -> Bool {
  @current.agreed == change or @staged_change() == change
}

// Ends any doubt. A change that reached both aids is finished, and any other is undone.
pub fn Aid.settled(self, partner: Aid) -> Aid {
  staged = @staged else return self
  version = if partner.has_received(staged.agreed) { staged } else { @current }
  Aid { side: @side, current: version.after_doubt(@side, staged.solo.steps) }
}

// Whether the partner is a copy from before the last change that this aid committed, and so can't
// show how the one that's staged here ended.
pub fn Aid.has_outlived(self, partner: Aid) -> Bool {
  change = @staged_change() else return false
  partner.current.agreed.number < @current.agreed.number
    and not partner.has_received(@current.agreed)
    and not partner.has_received(change)
}

// Ends a doubt that no partner can settle. The change may have been saved, so it's finished, but
// it may not have been, so it raises nothing.
pub fn Aid.settled_quietly(self) -> Aid {
  claim result.side == @side and result.staged is none
  claim if @staged is none { result == self }
  claim if @staged is some(next) {
    (was, wanted, now) = (@current.agreed, next.agreed, result.current.agreed)
    now.number == wanted.number
      and now.settings.paired == wanted.settings.paired
      and is_lower_of(was.settings.left, wanted.settings.left, now.settings.left)
      and is_lower_of(was.settings.right, wanted.settings.right, now.settings.right)
  }

  // The programs that aren't running are the change's, and the one that a switch left is kept.
  claim if @staged is some(next) {
    (was, wanted) = (@current.agreed.settings, next.agreed.settings)
    now = result.current.agreed.settings
    now.preset(was.paired.program) is not none
      and (if spares_idle_programs(was, wanted) { spares_idle_programs(was, now) })
      and (every program: Program {
        left_behind = if program == was.paired.program { was.preset(program) } else { none }
        if program != now.paired.program {
          is_only_turned_down(wanted.preset(program) else left_behind, now.preset(program), now)
        }
      })
  }

  // This ear sounds as loud as it did in doubt, and its solo adjustments last.
  claim result.running().ear.volume == @running().ear.volume
  claim if @staged is some(next) {
    above = @running().ear.volume - result.current.agreed.settings.ear(@side).volume
    result.current.solo.steps == min(next.solo.steps, max(above, 0))
      and result.current.solo.tone == next.solo.tone
  }

  staged = @staged else return self
  (was, wanted) = (@current.agreed.settings, staged.agreed.settings)

  // A switch has the program that it left, unless it was staged before programs were kept.
  settings =
    wanted.keeping(was).with_ears(wanted.left.at_most(was.left), wanted.right.at_most(was.right))

  // A solo volume that the change was merging may be above the lower one, so it's solo again.
  volume = (staged.solo.volume else @current.solo.volume).map(_ => @running().ear.volume)
  agreed = Agreement { ..staged.agreed, settings }
  lowered = Version { agreed, solo: Solo { ..staged.solo, volume } }
  Aid { side: @side, current: lowered.after_doubt(@side, staged.solo.steps) }
}

spec fn is_lower_of(was: Ear, wanted: Ear, now: Ear) -> Bool {
  now.ceiling == min(was.ceiling, wanted.ceiling)
    and now.volume == min(was.volume, wanted.volume)
    and now.tone == wanted.tone
}

// A memory for a partner that has lost its own. A copy of a staged change would pass for a second
// witness to it, so any doubt has to be ended first.
pub fn Aid.partner_copy(self) -> Aid {
  proved require @staged is none

  // It has this aid's agreement, and so its ceilings, but none of its solo adjustments.
  claim result.side != @side and result.current == Version { agreed: @current.agreed }
  claim result.staged is none

  Aid { side: @side.other(), current: Version { agreed: @current.agreed } }
}

// The newest agreement that this aid knows of, committed or not.
pub fn Aid.latest(self) -> Agreement { @staged_change() else @current.agreed }

// Carries out a request on this aid alone, even if it's in doubt.
pub fn Aid.adjusted(self, request: Request) -> Aid {
  // Nothing that the partner relies on can change.
  claim if succeeds {
    result.side == @side
      and result.current.agreed == @current.agreed
      and result.staged_change() == @staged_change()
  }

  // The volume buttons always work, from the volume that the wearer hears.
  claim if request is :step(steps) {
    succeeds and result.running().ear == @running().ear.stepped(steps)
  }

  // Its own tone can be set, and its own volume up to the ceiling that it runs under.
  claim if request is :set(choices) {
    own = choices.ear(@side)
    is_own_only = choices.program is none
      and choices.microphone is none
      and choices.noise_reduction is none
      and choices.ear(@side.other()) == EarChoices {}
      and own.ceiling is none
    succeeds == (is_own_only and not is_too_loud(@running().ear, own))
      and (if succeeds { is_as_chosen(@running().ear, own, result.running().ear) })
  }

  // A reset always works too. It halves the ceiling that the aid runs under.
  claim if request is :reset {
    ceiling = @running().ear.ceiling
    succeeds and result.running().ear == Ear { ceiling, volume: ceiling / 2, tone: :neutral }
  }

  // The adjustment goes into both versions, so it lasts however a save in doubt has ended.
  claim if succeeds {
    is_recorded(@side, @running().ear, request, @current.solo, result.current.solo)
      and (if @staged is some(before) and result.staged is some(after) {
        is_recorded(@side, @running().ear, request, before.solo, after.solo)
      })
  }

  if request is :set(choices) and partner_need(@side, choices) is some(need) { fail need }
  heard = @running().ear
  Aid {
    side: @side,
    current: Version { ..@current, solo: @current.solo.adjusted(@side, heard, request) },
    staged: @staged.map(next => Version {
      ..next,
      solo: next.solo.adjusted(@side, heard, request),
    }),
  }
}

// Just the steps that moved the volume are recorded, since it was last set outright.
spec fn is_recorded(side: Side, heard: Ear, request: Request, before: Solo, after: Solo) -> Bool {
  match request {
    :step(steps) => {
      volume = max(0, min(heard.volume + steps, heard.ceiling))
      total = before.steps + (volume - heard.volume)
      after.volume is some(now)
        and now == volume
        and after.steps == max(-max_level, min(total, max_level))
        and after.tone == before.tone
    }
    :set(choices) => {
      own = choices.ear(side)
      after.volume == (own.volume else before.volume)
        and after.steps == (if own.volume is none { before.steps } else { 0 })
        and after.tone == (own.tone else before.tone)
    }
    :reset => after == Solo { volume: heard.ceiling / 2, steps: 0, tone: :neutral }
  }
}

fn partner_need(side: Side, choices: Choices) -> NeedsPartner? {
  if choices.has_paired() { return :paired_setting }
  if choices.left.ceiling is not none or choices.right.ceiling is not none { return :ceiling }
  other = choices.ear(side.other())
  if other.volume is not none or other.tone is not none { :other_ear } else { none }
}

fn Solo.adjusted(self, side: Side, heard: Ear, request: Request) -> Solo {
  match request {
    :step(steps) => {
      volume = heard.stepped(steps).volume

      // No partner can follow further than the length of the scale.
      total = (@steps + volume - heard.volume).clamp(-max_level, max_level)
      Solo { ..self, volume, steps: total }
    }
    :set(choices) => {
      own = choices.ear(side)
      tone = own.tone else @tone
      if own.volume is none { return Solo { ..self, tone } }

      // A volume that's set outright replaces any earlier steps, so the partner won't follow them.
      Solo { volume: heard.chosen(side, own).volume, steps: 0, tone }
    }
    // The microphone and noise reduction stay, since the partner may be running them.
    :reset => {
      start = Ear.new(heard.ceiling)
      Solo { volume: start.volume, steps: 0, tone: start.tone }
    }
  }
}
