// Files that an earlier or a later version of this program wrote, or that a later one must read.
import crc
import server/scenarios { read_file, write_file }
import ./scenes {
  aid_file, only_everyday, pair_command, refusal, restaurant, succeed, succeed_all, with_blank_aids,
  with_paired_aids,
}

// Writes a file with a good checksum. `json` may have ' for ".
fn store_json(side: Str, json: Str) {
  body = "{json}\n".replace("'", `"`)
  write_file(aid_file(side), "twoears crc32 {Int(crc.crc32(0, body)).hex(8)}\n{body}")
}

test "a file from a later version is left alone" with scenarios {
  with_paired_aids(() => {
    body = `{"version":2}`
    file = "twoears crc32 {Int(crc.crc32(0, body)).hex(8)}\n{body}"
    write_file("left/twoears.aid", file)
    expect succeed("-q louder").starts_with("left:  away (this version can't read its file)\n")
    expect refusal(pair_command) == "pairing needs both folders, each blank or with a readable aid"
    expect read_file("left/twoears.aid") == file
  })
}

// These write a file as it was before programs were kept, with ' for ". An ear is its volume and
// its ceiling.
pub fn old_settings(program: Str, left: (Int, Int), right: (Int, Int)) -> Text {
  paired = "\{'program': '{program}', 'microphone': 'surround', 'noise_reduction': 'mild'}"
  "\{'paired': {paired}, 'left': {old_ear(left)}, 'right': {old_ear(right)}}"
}

fn old_ear(ear: (Int, Int)) -> Text {
  "\{'ceiling': {ear.1}, 'volume': {ear.0}, 'tone': 'neutral'}"
}

pub fn old_version(number: Int, settings: Str, solo: Str = "\{'steps': 0}") -> Text {
  "\{'agreed': \{'number': {number}, 'settings': {settings}}, 'solo': {solo}}"
}

pub fn store_old(side: Str, current: Str, staged: Str? = none) {
  doubt = staged.map(next => ", 'staged': {next}") else ""
  held = "\{'side': '{side}', 'current': {current}{doubt}}"
  store_json(side, "\{'pair_id': 'a', 'aid': {held}, 'history': []}")
}

fn store_old_pair() {
  for side in ["left", "right"] {
    store_old(side, old_version(1, old_settings("everyday", (6, 12), (4, 8))))
  }
}

test "a pair that was already fitted lists each program as it was left" with scenarios {
  with_blank_aids(() => {
    store_old_pair()
    succeed_all([restaurant, "set --program everyday", "--right nowhere louder 2"])
    expect succeed("-q --right nowhere programs") == """
      everyday (running): microphone surround, noise reduction mild; left volume 8, tone neutral; right volume 4, tone neutral
      conversation: microphone front, noise reduction strong; left volume 11, tone neutral; right volume 4, tone bright
      music: not used yet
      outdoors: not used yet

      """
    expect succeed("-q set --program music --noise-reduction off --left-ceiling 7") == """
      left:  music program, microphone surround, noise reduction off; volume 7 of 7, tone neutral
      right: music program, microphone surround, noise reduction off; volume 6 of 8, tone neutral

      """
    expect succeed("-q programs") == """
      everyday: microphone surround, noise reduction mild; left volume 7, tone neutral; right volume 6, tone neutral
      conversation: microphone front, noise reduction strong; left volume 7, tone neutral; right volume 4, tone bright
      music (running): microphone surround, noise reduction off; left volume 7, tone neutral; right volume 6, tone neutral
      outdoors: not used yet

      """
  })
}

test "adjusting an aid with an older file alone doesn't make the memories differ" with scenarios {
  with_blank_aids(() => {
    store_old_pair()
    _ = succeed("--right nowhere louder 2")
    expect succeed("programs")
      == """
        While alone, the left aid's volume went to 8.
        The right aid follows it 2 steps up.
        Saved change 2 (left volume from 6 to 8, right volume from 4 to 6).

        """
        + only_everyday(8, 6)
  })
}

test "a switch whose outcome is unknown keeps the program that it left, even from an old file"
    with scenarios {
  with_blank_aids(() => {
    before = old_version(1, old_settings("everyday", (6, 12), (4, 8)))
    store_old("right", before, old_version(2, old_settings("music", (5, 5), (7, 8))))
    _ = succeed("quieter")
    if each(true, false) {
      write_file(aid_file("left"), "twoears crc")
    } else {
      _ = succeed("pair --left-ceiling 5 --right-ceiling 8")
    }

    expect succeed("-q programs") == """
      everyday: microphone surround, noise reduction mild; left volume 5, tone neutral; right volume 4, tone neutral
      conversation: not used yet
      music (running): microphone surround, noise reduction mild; left volume 4, tone neutral; right volume 3, tone neutral
      outdoors: not used yet

      """
  })
}

test "a change that an earlier version staged is still finished, with its one line" with scenarios {
  with_blank_aids(() => {
    before = old_version(1, old_settings("everyday", (6, 12), (4, 8)))
    staged = old_version(2, old_settings("everyday", (4, 4), (4, 8)))
    for side in ["left", "right"] { store_old(side, before, staged) }
    expect succeed("status").starts_with(
      "Finished change 2 (left ceiling from 12 to 4, left volume from 6 to 4), "
        + "since both aids had staged it.\nleft:"
    )
  })
}

// Music was left with this left volume.
fn with_music(settings: Str, volume: Int) -> Text {
  sounds =
    "'left': \{'volume': {volume}, 'tone': 'neutral'}, 'right': \{'volume': 4, 'tone': 'neutral'}"
  music = "\{'microphone': 'surround', 'noise_reduction': 'mild', {sounds}}"
  "{settings.trim_suffix("}")}, 'kept': \{'music': {music}}}"
}

// The file is spelled out, so this fails if a later version stops reading today's.
test "a change that was stored with its explanation is finished with it" with scenarios {
  with_blank_aids(() => {
    before = old_version(3, with_music(old_settings("everyday", (6, 12), (4, 8)), 12))
    lowered = old_settings("everyday", (4, 4), (4, 8)).replace("surround", "front")
    after = old_version(4, with_music(lowered, 4))
    name = "change 4 (microphone from surround to front, left ceiling from 12 to 4, left volume from 6 to 4)"
    effect = "The lower ceiling turns the music program down (left volume from 12 to 4)."
    unsure = "\{'side': 'right', 'current': {before}, 'staged': {after}}"
    account = "\{'reasons': [], 'name': '{name}', 'effects': ['{effect}']}"
    store_old("left", after)
    store_json("right", "\{'pair_id': 'a', 'aid': {unsure}, 'history': [], 'account': {account}}")
    expect succeed("--left nowhere status") == """
      The right aid can't tell whether {name} committed, so it runs its standalone program until its partner returns.
      left:  away ("nowhere": no such file or folder)
      right: standalone program, microphone surround, noise reduction off; volume 4 of 8, tone neutral

      """
    expect succeed("status") == """
      Finished {name} on the right aid, since the left aid had committed it.
      {effect}
      left:  everyday program, microphone front, noise reduction mild; volume 4 of 4, tone neutral
      right: everyday program, microphone front, noise reduction mild; volume 4 of 8, tone neutral

      """
  })
}
