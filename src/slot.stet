// The place where one aid should be, and what's there now.
import io
import ./aid { Aid }
import ./device { Contents, Damage, Device }
import ./record { Record }

pub data Places { left: Path, right: Path }

// An aid that fails a read or a write counts as away for the rest of the run.
pub type Slot = here(Device, Contents) | away(io.Error, ProofOnly<Stored>)

// What an aid's folder holds, as far as this run can know. A write that failed may have landed or
// not, and only then do the two differ. Each is none if no aid was read there.
pub data Stored { if_lost: Aid? = none, if_landed: Aid? = none }

pub data SameFolder {}

// Locks and reads whichever folders are present. Returns the left slot, and then the right.
pub fn open_both(places: Places) -> (Slot, Slot) {
  var left = open(places.left), right = open(places.right)
  var is_right_first = false
  if left is :here(one, _) and right is :here(other, _) {
    if one.lock_order() == other.lock_order() { fail SameFolder {} }
    is_right_first = other.lock_order() < one.lock_order()
  }

  if is_right_first { right.lock_and_read() }
  left.lock_and_read()
  if not is_right_first { right.lock_and_read() }
  (left, right)
}

fn open(path: Path) -> Slot {
  Slot.here(Device.open(path), :unknown) catch e { :away(e, proof_only(Stored {})) }
}

fn Slot.lock_and_read(edit self) {
  if edit self is :here(device, contents) {
    contents = device.lock_and_read() catch e {
      self = :away(e, proof_only(Stored {}))
      return
    }
  }
}

pub fn Slot.record(self) -> Record? {
  if self is :here(_, :fitted(found)) { found } else { none }
}

pub fn Slot.aid(self) -> Aid? { @record()?.aid }

pub spec fn Slot.stored(self) -> Stored {
  match self {
    :here(..) => Stored { if_lost: @aid(), if_landed: @aid() }
    :away(_, stored) => stored
  }
}

pub spec fn Slot.may_hold(self, aid: Aid) -> Bool {
  @stored().if_lost == aid or @stored().if_landed == aid
}

pub spec fn Slot.is_out_of_use(self) -> Bool { self is :away(..) | :here(_, :unknown) }

// Whether the aid is out of use for some other cause than having left, such as a full disk.
pub fn Slot.is_failing(self) -> Bool { self is :away(cause, _) and cause.reason is not :missing }

pub fn Slot.is_damaged(self) -> Bool { self is :here(_, :damaged(_)) }

pub fn Slot.damage(self) -> Damage? {
  if self is :here(_, :damaged(found)) { found } else { none }
}

// Whether this aid is damaged, but still shows that it can't be that one's partner.
pub fn Slot.is_damaged_stranger_to(self, other: Slot) -> Bool {
  self is :here(_, :damaged(found))
    and other.record() is some(survivor)
    and not found.remains.may_be_partner_of(survivor)
}

pub fn Slot.can_be_paired(self) -> Bool { self is :here(_, :blank | :damaged(_) | :fitted(_)) }

// A record never replaces another pair's, the other side's, or a file from a later version.
pub spec fn Slot.may_take(self, next: Record) -> Bool {
  match self {
    :here(_, :fitted(held)) => held.pair_id == next.pair_id and held.aid.side == next.aid.side
    :here(_, :unknown) => false
    :here(_, :blank | :damaged(_)) | :away(..) => true
  }
}

// Returns true once the record is durable. Otherwise the aid is away, with the old record or the
// new.
pub fn Slot.write(edit self, next: Record) -> Bool {
  proved require @may_take(next)
  claim @record() == if result { some(next) } else { none }

  claim if old self is :here(..) {
    @stored()
      == Stored { if_lost: if result { next.aid } else { (old self).aid() }, if_landed: next.aid }
  } else {
    identical(self, old self)
  }

  // It writes that record and no other, and doesn't hide a failure.
  claim before Device.write(_, written) { written == next }
  claim result == (Device.write returned _)
  claim if old self is :here(..) { Device.write called }

  if self is not :here(..) { return false }
  spec either = Stored { if_lost: @aid(), if_landed: next.aid }
  if edit self is :here(device, contents) {
    device.write(next) catch e {
      self = :away(e, proof_only(either))
      return false
    }

    contents = :fitted(next)
  }

  true
}
