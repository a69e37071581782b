import server/scenarios { becomes_true, set_disk_fault, start_command, wait }
import ./scenes {
  bring_back, everyday, make_folder, move_folder, pair_command, succeed, take_away,
  with_paired_aids,
}

test "a watch reports each departure, adjustment and reunion once" with scenarios {
  with_paired_aids(() => {
    watch = start_command("watch")
    wait(5s)
    take_away("right")
    wait(5s)
    _ = succeed("quieter 2")
    wait(5s)
    bring_back("right")
    wait(5s)
    watch.signal(:term)
    expect watch.stdout() == """
      left:  {everyday}; volume 6 of 12, tone neutral
      right: {everyday}; volume 4 of 8, tone neutral

      The right aid is out of reach.
      left:  {everyday}; volume 6 of 12, tone neutral
      right: away ("right": no such file or folder)

      left:  {everyday}; volume 4 of 12, tone neutral
      right: away ("right": no such file or folder)

      The right aid is back.
      While alone, the left aid's volume went to 4.
      The right aid follows it 2 steps down.
      Saved change 2 (left volume from 6 to 4, right volume from 4 to 2).
      left:  {everyday}; volume 4 of 12, tone neutral
      right: {everyday}; volume 2 of 8, tone neutral

      """
  })
}

test "a stranger's aid doesn't make a watch say that mine has left" with scenarios {
  with_paired_aids(() => {
    for name in ["other-left", "other-right"] { make_folder("./{name}") }
    _ = succeed("--left other-left --right other-right {pair_command}")
    take_away("right")
    watch = start_command("watch")
    wait(5s)
    move_folder("other-right", "right")
    wait(5s)
    watch.signal(:term)
    expect watch.stderr() == "twoears: these two aids belong to different pairs\n"
    expect not watch.stdout().contains("out of reach")
  })
}

test "a watch outlasts a full disk, and merges once there's room" with scenarios {
  with_paired_aids(() => {
    _ = succeed("--right nowhere louder")
    set_disk_fault(:full)
    watch = start_command("watch")
    wait(2m)
    expect watch.stdout().count("lost during the merge") == 1
    set_disk_fault(:ok)
    expect becomes_true(1m, () => watch.stdout().ends_with("volume 5 of 8, tone neutral\n"))
    watch.signal(:term)
  })
}
