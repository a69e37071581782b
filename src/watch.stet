// Keeps an eye on both folders, and reunites the aids whenever one returns. It holds no lock and no
// open folder between visits, so other commands can run, and an aid can be unmounted.
import tasks
import unix { Watch }
import ./damage_wait { DamageWait }
import ./settings { Side }
import ./slot { Places }
import ./visit { Visit }

// inotify reports neither a mount nor the return of a folder that isn't there to be watched.
const poll_interval = 1s

// Each attempt to merge with a failing aid costs its partner two writes to flash.
const retry_interval = 30s

pub fn run(places: Places, is_quiet: Bool) {
  var waiting = DamageWait(), previous: Visit? = none
  while not tasks.is_canceled() {
    latest = waiting.visit(places)
    if is_news(previous, latest) {
      if not is_quiet and previous is some(earlier) { print_movements(earlier, latest) }
      latest.print(is_quiet)
    }

    if latest.has_failing_aid { _ = tasks.sleep(retry_interval) } else { wait_for_change(places) }

    // While the aids are mixed up, they count as being where they were last seen.
    previous = Visit { ..latest, in_reach: latest.in_reach else previous?.in_reach }
  }
}

fn is_news(previous: Visit?, latest: Visit) -> Bool {
  earlier = previous else return true
  latest.answer != earlier.answer
    or latest.failure != earlier.failure
    or (latest.story != earlier.story and not latest.story.is_empty())
}

fn print_movements(earlier: Visit, latest: Visit) {
  Console.print("")
  (some(before), some(now)) = (earlier.in_reach, latest.in_reach) else return
  for side in Side.all {
    (was_here, is_here) = (before.has(side), now.has(side))
    if was_here and not is_here { Console.print("The {side} aid is out of reach.") }
    if is_here and not was_here { Console.print("The {side} aid is back.") }
  }
}

// inotify only makes the next visit come sooner, so polling covers whatever can't be watched. The
// watches are made afresh each time, because a path may lead to another folder by now.
fn wait_for_change(places: Places) {
  :ok(watcher) = Watch.open() else {
    _ = tasks.sleep(poll_interval)
    return
  }

  _ = Watch.add(watcher, places.left)
  _ = Watch.add(watcher, places.right)
  _ = tasks.race(() => Watch.read(watcher), () => tasks.sleep(poll_interval))
}
