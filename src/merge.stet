// Turns what two aids did apart into one set of settings, which is then saved like any change.
must only panic explicitly

import ./aid { Agreement, Aid, Solo }
import ./pair { Pair, are_in_step }
import ./rules { decided, later_aid, without_lost_outcome }
import ./settings {
  Ear, Level, Request, Settings, Side, Steps, Tone, has_same_program_and_ceilings,
  spares_idle_programs,
}

pub fn is_needed(pair: Pair) -> Bool {
  not pair.is_agreed() or pair.left.current.solo != Solo {} or pair.right.current.solo != Solo {}
}

// Whose paired settings and kept programs to use. The copies only differ if the aids are out of
// step.
pub fn later_side(pair: Pair) -> Side {
  if pair.right.current.agreed.number > pair.left.current.agreed.number { :right } else { :left }
}

pub fn settings(pair: Pair) -> Settings {
  // Each ear ends up at or under the ceiling that it had, and no ceiling is raised.
  claim result.left.volume <= result.left.ceiling <= pair.left.current.agreed.settings.left.ceiling
  claim result.right.volume
    <= result.right.ceiling
    <= pair.right.current.agreed.settings.right.ceiling

  claim if not is_needed(pair) { result == pair.left.current.agreed.settings }

  // The other programs are the later memory's, and no solo adjustment reaches them.
  claim spares_idle_programs(later_aid(pair).current.agreed.settings, result)

  later = pair.aid(later_side(pair)).current.agreed.settings
  later.with_ears(merged_ear(pair, :left), merged_ear(pair, :right))
}

// An aid whose own volume was adjusted doesn't follow. The wearer probably pressed both aids for
// the same reason, and the sum would be twice what they wanted. Nor does one that's out of step,
// since steps from an old copy may have been followed already.
pub fn steps_to_follow(own: Aid, partner: Aid) -> Steps {
  follows = own.current.solo.volume is none and own.current.agreed == partner.current.agreed
  if follows { partner.steps_to_pass_on() } else { 0 }
}

// The volume that an old copy comes down to, if its partner remembers a lower one for that ear.
pub fn replaced_volume(pair: Pair, side: Side) -> Level? {
  if pair.is_agreed() or side == later_side(pair) { return none }
  remembered = pair.aid(side.other()).current.agreed.settings.ear(side).volume
  if remembered < pair.aid(side).running().ear.volume { remembered } else { none }
}

// The tone that an old copy takes from its partner, if its own belongs to another program.
pub fn replaced_tone(pair: Pair, side: Side) -> Tone? {
  later = pair.aid(later_side(pair)).current.agreed.settings
  own = pair.aid(side).current.agreed.settings
  if own.paired.program == later.paired.program { none } else { later.ear(side).tone }
}

fn merged_ear(pair: Pair, side: Side) -> Ear {
  (own, partner) = (pair.aid(side), pair.aid(side.other()))
  heard = own.running().ear
  ceiling = min(heard.ceiling, partner.current.ceiling(side))
  volume = replaced_volume(pair, side) else heard.volume
  tone = replaced_tone(pair, side) else heard.tone
  Ear { ..heard, volume, tone }.with_ceiling(ceiling).stepped(steps_to_follow(own, partner))
}

// The settings that two aids come to, once a recovery runs to its end.
pub spec fn outcome(pair: Pair) -> Settings {
  opaque

  settings(without_lost_outcome(pair).settled())
}

// A save that reached only one aid changes nothing about the outcome, even beside an old copy.
pub proof fn a_half_staged_save_changes_nothing(before: Pair, change: Agreement) {
  require before.is_settled()
  require change.number > before.left.current.agreed.number
  require change.number > before.right.current.agreed.number
  require before.is_agreed() or change.settings == settings(before)

  claim every cut: Pair {
    if cut.left == before.left and cut.right == before.right { outcome(cut) == outcome(before) }
  }

  claim every cut: Pair {
    if cut.left == before.left.staging(change) and cut.right == before.right {
      outcome(cut) == outcome(before)
    }
  }

  claim every cut: Pair {
    if cut.left == before.left and cut.right == before.right.staging(change) {
      outcome(cut) == outcome(before)
    }
  }
}

// An ear never gets louder at a reunion, except by as much as the wearer turned up the other.
pub proof fn no_ear_gets_louder_unasked(pair: Pair, side: Side) {
  claim settings(pair).ear(side).volume
    <= pair.aid(side).running().ear.volume + max(pair.aid(side.other()).current.solo.steps, 0)
}

// Nor by more than the other ends above the volume that was agreed for it, whatever the aids held.
// That goes for steps made in doubt too, whether the change is then finished or undone.
pub proof fn no_ear_rises_further_than_its_partner(pair: Pair, side: Side) {
  claim {
    (found, after) = (without_lost_outcome(pair).settled(), outcome(pair))
    agreed = found.aid(side.other()).current.agreed.settings.ear(side.other())
    after.ear(side).volume - found.aid(side).running().ear.volume
      <= max(after.ear(side.other()).volume - agreed.volume, 0)
  }
}

// If the memories differ, no ear is louder than the later one has it, nor than it was. Within that
// and its ceiling, it keeps its volume.
pub proof fn an_old_copy_makes_no_ear_louder(pair: Pair, side: Side) {
  require pair.is_settled() and not pair.is_agreed()

  claim {
    later = later_aid(pair)
    remembered = if later.side == side {
      later.running().ear
    } else {
      later.current.agreed.settings.ear(side)
    }

    after = settings(pair).ear(side)
    after.volume == min(min(pair.aid(side).running().ear.volume, remembered.volume), after.ceiling)
  }
}

// If the memories differ, the later one's program runs. Each ear keeps its own tone, unless it was
// on another program.
pub proof fn an_old_copy_brings_no_other_programs_tone(pair: Pair, side: Side) {
  require pair.is_settled()

  claim {
    later = later_aid(pair).current.agreed.settings
    own = pair.aid(side).current
    was_on_it = own.agreed.settings.paired.program == later.paired.program
    own_tone = own.solo.tone else own.agreed.settings.ear(side).tone
    settings(pair).paired == later.paired
      and settings(pair).ear(side).tone == if was_on_it { own_tone } else { later.ear(side).tone }
  }
}

// A reunion keeps what the wearer set on either aid, and an ear that was left alone follows: all
// the way down, or up as far as its partner rose.
pub proof fn solo_adjustments_are_kept(pair: Pair, side: Side) {
  require pair.is_agreed()

  claim if pair.aid(side).current.solo.tone is some(tone) { settings(pair).ear(side).tone == tone }
  claim settings(pair).ear(side).volume == match pair.aid(side).current.solo.volume {
    some(volume) => volume
    none => {
      (agreed, partner) = (pair.left.current.agreed.settings, pair.aid(side.other()))
      risen = partner.running().ear.volume - agreed.ear(partner.side).volume
      pressed = partner.current.solo.steps
      steps = if pressed > 0 { max(0, min(pressed, risen)) } else { pressed }
      max(0, min(agreed.ear(side).volume + steps, agreed.ear(side).ceiling))
    }
  }
}

// A reunion changes no paired setting, kept program or ceiling, and no tone that wasn't set on that
// aid. An ear that was left alone follows its partner's steps, even those made in doubt, as far as
// they count.
pub proof fn a_reunion_changes_nothing_else(pair: Pair, side: Side) {
  require are_in_step(pair.left, pair.right)

  claim {
    own = decided(pair.aid(side), pair.aid(side.other()))
    steps = decided(pair.aid(side.other()), pair.aid(side)).solo.steps
    (before, after) = (own.agreed.settings.ear(side), outcome(pair).ear(side))
    outcome(pair).paired == own.agreed.settings.paired
      and outcome(pair).kept == own.agreed.settings.kept
      and after.ceiling == before.ceiling
      and after.tone == (own.solo.tone else before.tone)
      and after.volume == (own.solo.volume else max(0, min(before.volume + steps, before.ceiling)))
  }

  // So an aid that was sure of its program still runs it afterwards.
  claim if pair.aid(side).running().mode is :paired(paired) { outcome(pair).paired == paired }
}

// What the wearer sets on one aid is what it runs after the reunion, even if it was in doubt.
pub proof fn what_is_set_alone_lasts(pair: Pair, side: Side, request: Request) {
  require are_in_step(pair.left, pair.right)

  claim if pair.aid(side).adjusted(request) returns adjusted {
    apart = if side is :left {
      Pair { ..pair, left: adjusted }
    } else {
      Pair { ..pair, right: adjusted }
    }

    after = outcome(apart).ear(side)
    match request {
      :step(_) => after.volume == adjusted.running().ear.volume
      :set(choices) => (if choices.ear(side).volume is some(volume) { after.volume == volume })
        and (if choices.ear(side).tone is some(tone) { after.tone == tone })
      :reset => after.volume == adjusted.running().ear.volume and after.tone == :neutral
    }
  }
}

// After a reset on one aid, the other ear follows no steps, and keeps its tone. The reunion comes
// to the paired settings, ceilings and other programs that it would have without that reset.
pub proof fn a_reset_alone_stays_in_its_ear(pair: Pair, side: Side) {
  require are_in_step(pair.left, pair.right)

  claim if pair.aid(side).adjusted(:reset) returns adjusted {
    apart = if side is :left {
      Pair { ..pair, left: adjusted }
    } else {
      Pair { ..pair, right: adjusted }
    }

    (without, after) = (outcome(pair), outcome(apart))
    partner = decided(pair.aid(side.other()), pair.aid(side))
    had = partner.agreed.settings.ear(side.other())
    after.ear(side.other()).volume == (partner.solo.volume else had.volume)
      and after.ear(side.other()).tone == (partner.solo.tone else had.tone)
      and has_same_program_and_ceilings(without, after)
      and after.paired == without.paired
      and after.kept == without.kept
  }
}

// A merge that has been saved leaves no step to count again.
pub proof fn nothing_is_merged_twice(pair: Pair, change: Agreement) {
  require change.number > pair.left.current.agreed.number
  require change.number > pair.right.current.agreed.number

  claim not is_needed(
    Pair { left: pair.left.staging(change), right: pair.right.staging(change) }.settled()
  )
}
