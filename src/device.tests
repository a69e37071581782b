import system { FakeDisk }
import ./samples { fitted }

with Fs, Disk, FileInfo, FileControl = FakeDisk.new()

fn sample() -> Record { Record { pair_id: "a pair", aid: fitted().left } }

fn contents_of(path: Path) -> Contents {
  var device = Device.open(path)
  device.lock_and_read()
}

test "a record that was written survives a power cut" {
  io.make_folders("left")
  expect contents_of("left") == :blank
  Device.open("left").write(sample())
  Disk.restart(each(0..10))
  expect contents_of("left") == :fitted(sample())
}

test "a folder that has left isn't written to, and nor is one that takes its place" {
  io.make_folders("left")
  device = Device.open("left")
  io.rename("left", "pocket")
  if each(false, true) { io.make_folders("left") }
  expect device.write(sample()) fails io.Error { reason: :missing, .. }
  expect Fs.files.is_empty()
}
