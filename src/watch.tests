// What `watch` reports, and how long it waits before it rebuilds a damaged aid.
import server/scenarios {
  becomes_true, consistently, read_file, remove_file, set_disk_fault, start_command, wait,
  write_file,
}
import ./aid { Agreement }
import ./record { Record }
import ./scenes {
  aid_file, bring_back, everyday, file_of, move_folder, pair_strangers, succeed, take_away,
  with_paired_aids,
}
import ./settings { Settings }

test "a watch reports each departure, adjustment and reunion once" with scenarios {
  with_paired_aids(() => {
    watch = start_command("watch")
    wait(5s)
    take_away("right")
    wait(5s)
    _ = succeed("quieter 2")
    wait(5s)
    bring_back("right")
    wait(5s)
    watch.signal(:term)
    expect watch.stdout() == """
      left:  {everyday}; volume 6 of 12, tone neutral
      right: {everyday}; volume 4 of 8, tone neutral

      The right aid is out of reach.
      left:  {everyday}; volume 6 of 12, tone neutral
      right: away ("right": no such file or folder)

      left:  {everyday}; volume 4 of 12, tone neutral
      right: away ("right": no such file or folder)

      The right aid is back.
      While alone, the left aid's volume went to 4.
      The right aid follows it 2 steps down.
      Saved change 2 (left volume from 6 to 4, right volume from 4 to 2).
      left:  {everyday}; volume 4 of 12, tone neutral
      right: {everyday}; volume 2 of 8, tone neutral

      """
  })
}

test "a stranger's aid doesn't make a watch say that mine has left" with scenarios {
  with_paired_aids(() => {
    pair_strangers(12, 8)
    take_away("right")
    watch = start_command("watch")
    wait(5s)
    move_folder("other-right", "right")
    wait(5s)
    watch.signal(:term)
    expect watch.stderr() == "twoears: these two aids belong to different pairs\n"
    expect not watch.stdout().contains("out of reach")
  })
}

type Holding = nothing | mine | damaged | theirs | misplaced

fn is_mixup(held: [Holding]) -> Bool {
  held.has(:misplaced) or (held.has(:theirs) and (held.has(:mine) or held.has(:damaged)))
}

test "whatever comes and goes, a watch announces just the aids that moved" (
  moves: List<(Side, Holding)>,
) with scenarios {
  with_paired_aids(() => {
    pair_strangers(12, 8)
    mine = Side.all.map(side => file_of(side.name))
    theirs = Side.all.map(side => file_of("other-{side}"))
    var held: [Holding; 2] = [:mine, :mine], announced = [true, true]
    watch = start_command("watch")
    wait(2s)
    for (moved, holding) in moves {
      seen = watch.stdout().size
      (at, path) = (Int(moved), aid_file(moved.name))
      held[at] = holding
      match holding {
        :nothing => if read_file(path) is not none { remove_file(path) }
        :mine => write_file(path, mine[at])
        :damaged => write_file(path, mine[at].first_bytes(200))
        :theirs => write_file(path, theirs[at])
        :misplaced => write_file(path, mine[1 - at])
      }

      wait(2s)
      news = watch.stdout()[seen..]
      for ear, side in Side.all {
        is_here = held[ear] is not :nothing
        has_left = news.contains("The {side} aid is out of reach.")
        is_back = news.contains("The {side} aid is back.")
        if has_left { expect announced[ear] and not is_here }
        if is_back { expect is_here and not announced[ear] }
        if has_left or is_back { announced[ear] = is_here }

        // Aids that are refused needn't be announced until that's put right.
        if not is_mixup(held) { expect announced[ear] == is_here }
      }
    }

    watch.signal(:term)
  })
}

test "a watch outlasts a full disk, and merges once there's room" with scenarios {
  with_paired_aids(() => {
    _ = succeed("--right nowhere louder")
    set_disk_fault(:full)
    watch = start_command("watch")
    wait(2m)
    expect watch.stdout().count("lost during the merge") == 1
    set_disk_fault(:ok)
    expect becomes_true(1m, () => watch.stdout().ends_with("volume 5 of 8, tone neutral\n"))
    watch.signal(:term)
  })
}

// Begins to copy a file into the right folder, and takes that long to deliver its bytes. If the
// file has been replaced by then, they go to one that has no name.
fn copy_in(file: Str, delay: Duration) {
  write_file(aid_file("right"), "")
  wait(delay)
  if file_of("right").is_empty() { write_file(aid_file("right"), file) }
}

test "an aid that's copied in under a watch comes back as it was" with scenarios {
  with_paired_aids(() => {
    _ = succeed("--left nowhere set --right-volume 1")
    saved = file_of("right")
    remove_file(aid_file("right"))
    watch = start_command("watch")
    wait(5s)
    copy_in(saved, each(50ms, 1500ms))
    wait(5s)
    watch.signal(:term)
    expect watch.stdout().ends_with("volume 1 of 8, tone neutral\n")
    expect file_of("right").contains("Adjusted the right aid alone (volume from 4 to 1).")
  })
}

test "a stranger's aid that's copied in is refused" with scenarios {
  with_paired_aids(() => {
    pair_strangers(3, 3)
    remove_file(aid_file("right"))
    watch = start_command("watch")
    wait(5s)
    copy_in(file_of("other-right"), each(50ms, 1500ms))
    wait(5s)
    watch.signal(:term)
    expect watch.stderr() == "twoears: these two aids belong to different pairs\n"
    expect file_of("right") == file_of("other-right") and not watch.stdout().contains("Rebuilt")
  })
}

// What a copy may have delivered so far. Some set the file's length first, and some start again.
type Progress = nothing | part(u16) | padded(u16)
type Pause = Int where 0 <= it <= 1900

fn Progress.of(self, whole: Str) -> Text {
  match self {
    :nothing => ""
    :part(drawn) => whole.first_bytes(Int(drawn) % whole.size)
    :padded(drawn) => whole.first_bytes(Int(drawn) % whole.size).pad_end(whole.size, '?')
  }
}

// The partner is in doubt, so a rebuild would begin by writing to it.
test "a watch writes to neither aid until a damaged file has stayed the same for two seconds" (
  side: Side,
  copying: List<(Progress, Pause)>,
  last: Progress,
) with scenarios {
  with_paired_aids(() => {
    (own, other) = (side.name, side.other().name)
    whole = file_of(own)
    held = record.decode(file_of(other))
    unsure = held.aid.staging(Agreement { number: 2, settings: Settings.new(10, 6) })
    partner = record.encode(Record { ..held, aid: unsure })
    write_file(aid_file(other), partner)
    remove_file(aid_file(own))
    watch = start_command("watch")
    wait(3s)
    for (progress, pause) in copying + [(last, 1900)] {
      write_file(aid_file(own), progress.of(whole))
      wait(Duration.from_ms(pause))
      expect file_of(own) == progress.of(whole) and file_of(other) == partner
    }

    expect becomes_true(2s, () => watch.stdout().contains("Rebuilt the {side} aid"))
    watch.signal(:term)
  })
}

test "a damaged file that goes away and returns has to stay the same afresh" with scenarios {
  with_paired_aids(() => {
    write_file(aid_file("right"), "")
    watch = start_command("watch")
    wait(1500ms)
    take_away("right")
    wait(5s)
    bring_back("right")
    expect consistently(1900ms, () => file_of("right").is_empty())
    expect becomes_true(2s, () => watch.stdout().ends_with("volume 4 of 8, tone neutral\n"))
    watch.signal(:term)
  })
}

test "a watch that can't rebuild an aid on a full disk says so once, and tries again"
    with scenarios {
  with_paired_aids(() => {
    write_file(aid_file("right"), "")
    set_disk_fault(:full)
    watch = start_command("watch")
    wait(2m)
    expect watch.stdout().count("right: away") == 1
    set_disk_fault(:ok)
    expect becomes_true(31s, () => watch.stdout().contains("Rebuilt the right aid"))
    watch.signal(:term)
  })
}
