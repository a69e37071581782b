// The sentences that tell the wearer what happened.
import ./aid { Agreement, Aid }
import ./merge
import ./pair { Pair }
import ./record { Account }
import ./settings { Paired, Program, Request, Settings, Side }

pub const paired = "Paired the two aids."
pub const unchanged = "Nothing needed changing."
pub const merge_put_off = "An aid was lost during the merge, so that waits until both are back."

pub fn joined(side: Side) -> Text { "Paired a new {side} aid with the {side.other()} aid." }

pub fn repaired(side: Side) -> Text {
  "Rebuilt the {side} aid's damaged memory from its partner. Anything adjusted on it alone is lost."
}

// For example, "change 3 (microphone from surround to front)".
fn change_name(before: Settings, change: Agreement) -> Text {
  after = change.settings
  var parts = List<Text>()
  add_difference(edit parts, "program", before.paired.program, after.paired.program)
  add_difference(edit parts, "microphone", before.paired.microphone, after.paired.microphone)
  add_difference(
    edit parts,
    "noise reduction",
    before.paired.noise_reduction,
    after.paired.noise_reduction,
  )
  for side in Side.all {
    (was, now) = (before.ear(side), after.ear(side))
    add_difference(edit parts, "{side} ceiling", was.ceiling, now.ceiling)
    add_difference(edit parts, "{side} volume", was.volume, now.volume)
    add_difference(edit parts, "{side} tone", was.tone, now.tone)
  }

  if parts.is_empty() {
    "change {change.number}"
  } else {
    "change {change.number} ({parts.join(", ")})"
  }
}

fn add_difference<T: Equal + Shown>(edit parts: List<Text>, name: Str, was: T, now: T) {
  if was != now { parts.push("{name} from {was} to {now}") }
}

fn staged_name(aid: Aid) -> Text? {
  change_name(aid.current.agreed.settings, try aid.staged_change())
}

// If the memories differ, the change is compared with the one whose paired settings it uses.
pub fn account(before: Pair, change: Agreement, reasons: [Text]) -> Account {
  was = before.aid(merge.later_side(before)).current.agreed.settings
  Account {
    reasons,
    name: change_name(was, change),
    effects: lowered_programs(was, change.settings),
  }
}

pub fn saved(change: Account) -> List<Text> { completed(change, "Saved {change.name}.") }

fn completed(change: Account, verdict: Text) -> List<Text> {
  change.reasons + [verdict] + change.effects
}

// A line for each program that a change turns down, apart from the one that then runs.
fn lowered_programs(before: Settings, after: Settings) -> List<Text> {
  var lines = List<Text>()
  for program in Program.all {
    (some(was), some(now)) = (before.preset(program), after.kept.get(program)) else continue
    var parts = List<Text>()
    for side in Side.all {
      add_difference(edit parts, "{side} volume", was.sound(side).volume, now.sound(side).volume)
    }

    if not parts.is_empty() {
      lines.push("The lower ceiling turns the {program} program down ({parts.join(", ")}).")
    }
  }

  lines
}

// What becomes of a save that was interrupted, on one aid. It's empty if that aid had no doubt.
pub fn settled(pair: Pair, side: Side, stored: Account?) -> List<Text> {
  (aid, partner) = (pair.aid(side), pair.aid(side.other()))
  change = aid.staged_change() else return []
  name = change_name(aid.current.agreed.settings, change)
  if not partner.has_received(change) {
    // A partner that has moved on no longer shows whether it had the change.
    line = if partner.current.agreed.number >= change.number {
      "The {side} aid was still unsure of {name}, but the {side.other()} aid's memory is later."
    } else {
      "Undid {name} on the {side} aid, since the {side.other()} aid didn't have it."
    }

    return [line]
  }

  finished = stored else Account { reasons: [], name, effects: [] }
  verdict = if partner.current.agreed == change {
    "Finished {finished.name} on the {side} aid, since the {side.other()} aid had committed it."
  } else {
    "Finished {finished.name}, since both aids had staged it."
  }

  completed(finished, verdict)
}

// What becomes of a save whose outcome no partner can show. It's empty if the aid had no doubt.
pub fn settled_quietly(aid: Aid) -> List<Text> {
  name = staged_name(aid) else return []
  [
    "The outcome of {name} was unknown, "
      + "so the {aid.side} aid finished it with each ear's lower ceiling and volume.",
  ]
}

pub fn lost(aid: Aid) -> List<Text> {
  name = staged_name(aid) else return []
  ["The {aid.side} aid was lost during recovery, so it may still be unsure of {name}."]
}

pub fn doubt(aid: Aid) -> Text? {
  name = try staged_name(aid)
  caution = match aid.running().mode {
    :standalone => "runs its standalone program"
    :paired(_) => "takes the lower volume and ceiling"
  }

  "The {aid.side} aid can't tell whether {name} committed, so it {caution} until its partner returns."
}

pub fn adjusted(before: Aid, after: Aid) -> Text {
  (was, now) = (before.running().ear, after.running().ear)
  var parts = List<Text>()
  add_difference(edit parts, "volume", was.volume, now.volume)
  add_difference(edit parts, "tone", was.tone, now.tone)
  if parts.is_empty() {
    return "The {after.side} aid stays at volume {now.volume}, tone {now.tone}."
  }

  "Adjusted the {after.side} aid alone ({parts.join(", ")})."
}

// What a request leaves undone on an aid that's alone, if anything.
pub fn left_undone(aid: Aid, request: Request) -> Text? {
  if request is not :reset { return none }
  start = Paired { program: aid.current.agreed.settings.paired.program }
  if aid.running().mode == :paired(start) { return none }
  "The microphone and noise reduction have to match in both ears, so resetting them needs both aids."
}

// What each aid did while they were apart, and what the other makes of it.
pub fn merged(pair: Pair) -> List<Text> {
  var lines = List<Text>()
  if not pair.is_agreed() {
    lines.push(
      "The aids' memories don't match, as if one had been restored from an old copy. "
        + "Using the {merge.later_side(pair)} aid's paired settings, and the lower of any two ceilings."
    )
  }

  for side in Side.all {
    solo = pair.aid(side).current.solo
    if solo.tone is some(tone) {
      lines.push("While alone, the {side} aid's tone was set to {tone}.")
    }

    if solo.volume is some(volume) {
      lines.push("While alone, the {side} aid's volume went to {volume}.")
    }

    if merge.replaced_volume(pair, side) is some(volume) {
      was = pair.aid(side).running().ear.volume
      lines.push(
        "The {side} aid is turned down from {was} to {volume}, which its partner remembers."
      )
    }

    if merge.replaced_tone(pair, side) is some(tone) and tone != pair.aid(side).running().ear.tone {
      lines.push(
        "The {side} aid was on another program, so it takes tone {tone}, which its partner remembers."
      )
    }

    steps = pair.aid(side).steps_to_pass_on()
    if steps != 0 { lines.push(following(pair, side.other(), steps)) }
  }

  lines
}

fn following(pair: Pair, side: Side, steps: Int) -> Text {
  own = pair.aid(side)
  if merge.steps_to_follow(own, pair.aid(side.other())) == 0 {
    why = if pair.is_agreed() { "it was adjusted too" } else { "those steps may be old" }
    return "The {side} aid doesn't follow, since {why}."
  }

  wanted = own.running().ear.volume + steps
  ceiling = own.running().ear.ceiling
  limit = if wanted > ceiling {
    ", but stops at its ceiling of {ceiling}"
  } else if wanted < 0 {
    ", but stops at 0"
  } else {
    ""
  }

  direction = if steps > 0 { "up" } else { "down" }
  "The {side} aid follows it {steps.abs().with_noun("step", "steps")} {direction}{limit}."
}
