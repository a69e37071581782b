// An aid's folder, which may go away at any moment. All of the program's writes are here.
import io
import ./record { Record, Remains }

const file_name = "twoears.aid"

// A file with a full history has under 50 kB. A longer one may be a later version's, so it's
// neither read nor replaced.
const max_file_bytes = 1 << 20

// The folder stays open, so a save can never land in another one that has taken its name.
pub type Device { path: Path, folder: io.Folder, identity: io.Stat, lock: io.Lock? = none }

// An empty folder is `blank`. That's also how a mount point looks while its aid is away.
pub type Contents = fitted(Record) | blank | damaged(Damage) | unknown

// A file that fails its checksum. Two reads of it are equal only if it hasn't changed in between.
// That takes `stat` too, since a copy that starts again can leave the same bytes.
pub data Damage { remains: Remains, file: List<u8>, stat: io.Stat? }

pub fn Device.open(path: Path) -> Device {
  folder = io.Folder.open_to_edit(path)
  identity = folder.stat() else fail io.error(path, :missing)
  Device { path, folder, identity }
}

// Runs that lock their folders in this order can't deadlock, whichever each of them calls left.
pub fn Device.lock_order(self) -> (Int, Int) { (@identity.device, @identity.inode) }

// Waits for other runs to finish with this aid, and keeps them out until the Device is dropped.
pub fn Device.lock_and_read(edit self) -> Contents {
  @lock = @folder.lock()
  @check_is_in_place()

  // A run that was killed may have renamed its file into place without syncing the folder. If the
  // partner were told of that file, and a power cut then took it back, the two would be out of
  // step.
  @folder.sync()
  file = @folder.read(file_name, max_file_bytes) catch io.Error { reason: :missing, .. } {
    return :blank
  }

  found = record.decode(file) catch problem {
    return match problem {
      :damaged =>
        :damaged(Damage { remains: record.remains(file), file, stat: @folder.stat(file_name) })
      :unknown => :unknown
    }
  }

  :fitted(found)
}

// Once this returns, the record survives a power cut. After a failure it may be there or not.
pub fn Device.write(self, contents: Record) {
  claim before io.Folder.save(_, name, file, _, is_durable) {
    name == file_name and file == record.encode(contents).bytes and is_durable
  }

  claim if succeeds { io.Folder.save returned _ }

  @check_is_in_place()
  @folder.save(file_name, record.encode(contents))
}

// A folder that has been moved or lazily unmounted still takes writes, but its aid has left.
fn Device.check_is_in_place(self) {
  is_in_place = io.stat(@path) is some(now) and now.is_same_file(@identity)
  if not is_in_place { fail io.error(@path, :missing) }
}
