// An aid that's damaged, stale or full leaves no ear louder than its wearer expects.
import server/scenarios { read_file, write_file }
import ./scenes { aid_file, everyday, succeed, with_paired_aids }

// The status of two ears on the everyday program, such as "6 of 12" and "4 of 8".
fn ears(left: Str, right: Str) -> Text {
  "left:  {everyday}; volume {left}, tone neutral\nright: {everyday}; volume {right}, tone neutral\n"
}

test "an old copy is turned down to the volume that its partner remembers" with scenarios {
  with_paired_aids(() => {
    _ = succeed("set --left-volume 12")
    backup = read_file(aid_file("left")) else panic("it's paired")
    _ = succeed("set --left-volume 2")
    _ = succeed("--left nowhere louder 3")
    write_file(aid_file("left"), backup)
    report = succeed("status")
    expect report.ends_with(ears("2 of 12", "7 of 8"))
    expect report.contains(
      "The left aid is turned down from 12 to 2, which its partner remembers.\n"
    )
  })
}

test "an old copy that's quieter than its partner remembers stays as it is" with scenarios {
  with_paired_aids(() => {
    backup = read_file(aid_file("right")) else panic("it's paired")
    _ = succeed("louder 2")
    write_file(aid_file("right"), backup)
    report = succeed("status")
    expect report.ends_with(ears("8 of 12", "4 of 8")) and not report.contains("turned down")
  })
}
