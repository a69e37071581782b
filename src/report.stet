// What a run prints.
import printf
import time
import ./aid { Mode, Running }
import ./explain
import ./saver { Saver }
import ./settings { Preset, Program, Side }
import ./slot { Slot }

// What happened in this run, and why an aid is in doubt if it is. Some of the lines may have come
// from a file.
pub fn story(saver: Saver) -> Text {
  doubts = Side.all.filter_map(side => explain.doubt(try saver.slot(side).aid()))
  (saver.story + doubts).map(line => "{printf.replace_control_chars(line)}\n").join("")
}

// A line for each ear, with the settings that it runs.
pub fn status(saver: Saver) -> Text {
  Side.all.map(side => "{"{side}:".pad_end(6)} {slot_status(saver.slot(side))}\n").join("")
}

// A line for each program. Two aids have been reunited by now, so either can speak for both.
pub fn programs(saver: Saver) -> Text {
  held = saver.either_aid() else return ""
  var text = ""
  for program in Program.all {
    is_running = held.running().mode is :paired(paired) and paired.program == program
    mark = if is_running { " (running)" } else { "" }
    text.add("{program}{mark}: {preset_status(held.own_settings().preset(program))}\n")
  }

  text
}

fn preset_status(preset: Preset?) -> Text {
  used = preset else return "not used yet"
  var text = "microphone {used.microphone}, noise reduction {used.noise_reduction}"
  for side in Side.all {
    text.add("; {side} volume {used.sound(side).volume}, tone {used.sound(side).tone}")
  }

  text
}

// What each aid that's present remembers.
pub fn history(saver: Saver) -> Text {
  var text = ""
  for side in Side.all {
    held = saver.slot(side).record() else continue
    text.add("The {side} aid remembers:\n")
    for entry in held.history {
      text.add("  {time.format_ms(entry.at)}  {printf.replace_control_chars(entry.text)}\n")
    }
  }

  text
}

fn slot_status(slot: Slot) -> Text {
  match slot {
    :away(cause, _) => "away ({cause})"
    :here(_, :blank) => "away (its folder holds no aid)"
    :here(_, :unknown) => "away (this version can't read its file)"
    // It knows neither what was committed nor its own ceiling, so only the lowest volume is safe.
    :here(_, :damaged(_)) => "{mode_status(:standalone)}; volume 0, since its memory is damaged"
    :here(_, :fitted(record)) => running_status(record.aid.running())
  }
}

fn running_status(running: Running) -> Text {
  ear = running.ear
  "{mode_status(running.mode)}; volume {ear.volume} of {ear.ceiling}, tone {ear.tone}"
}

fn mode_status(mode: Mode) -> Text {
  (program, microphone, noise_reduction) = match mode {
    :standalone => ("standalone", aid.standalone_microphone, aid.standalone_noise_reduction)
    :paired(paired) => (paired.program.name, paired.microphone, paired.noise_reduction)
  }

  "{program} program, microphone {microphone}, noise reduction {noise_reduction}"
}
