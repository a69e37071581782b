// A file that's still being copied in looks damaged, and nothing shows whether a copy has finished.
// So a watch writes to neither aid until each damaged file has stayed the same for a while.
import ./device { Damage }
import ./saver { Saver }
import ./settings { Side }
import ./slot { Places, Slot }
import ./visit { Visit }

const steady_time = 2s

pub type DamageWait { sightings: List<Sighting> = [] }

// A damaged file that every visit has found the same, from one that had ended by `since`.
data Sighting { damage: Damage, since: MonotonicTime }

pub fn DamageWait.new() -> DamageWait { DamageWait {} }

// One visit of a watch. The clock is read before the files, and again after them, so the time that
// a visit takes never counts as time for which a file stayed the same.
pub fn DamageWait.visit(edit self, places: Places) -> Visit {
  steady = @steady(Clock.monotonic())
  var saver = visit.open(places) catch refused {
    @sightings.clear()
    return Visit { failure: refused }
  }

  found = Side.all.filter_map(side => saver.slot(side).damage())
  done = status_if_steady(edit saver, steady)
  @note(found, Clock.monotonic())
  done
}

fn DamageWait.steady(self, now: MonotonicTime) -> List<Damage> {
  @sightings.filter(seen => now - seen.since >= steady_time).map(seen => seen.damage)
}

// A file that has changed, or was out of sight, starts its time afresh.
fn DamageWait.note(edit self, found: [Damage], now: MonotonicTime) {
  @sightings = found.map(damage => Sighting {
    damage,
    since: @sightings.first_where(seen => seen.damage == damage)?.since else now,
  })
}

fn status_if_steady(edit saver: Saver, steady: [Damage]) -> Visit {
  // A watch writes to neither aid while one has a damaged file that it hasn't seen stay the same.
  claim every side: Side {
    if (old saver).slot(side) is :here(_, :damaged(found)) and not steady.has(found) {
      identical(saver, old saver) and Slot.write never called
    }
  }

  must_wait =
    Side.all.any(side => saver.slot(side).damage() is some(found) and not steady.has(found))
  visit.carry_out(edit saver, if must_wait { :glance } else { :status })
}
