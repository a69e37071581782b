// Keeps an eye on both folders, and reunites the aids whenever one returns. It holds no lock and no
// open folder between visits, so other commands can run, and an aid can be unmounted.
import tasks
import unix { Watch }
import ./damage_wait { DamageWait }
import ./settings { Side }
import ./slot { Places }
import ./visit { Visit }

// inotify reports neither a mount nor the return of a folder that isn't there to be watched.
const poll_interval = 1s

// Each attempt to merge with a failing aid costs its partner two writes to flash.
const retry_interval = 30s

pub fn run(places: Places, is_quiet: Bool) {
  var previous: Visit? = none
  var last_in_reach: List<Side>? = none
  var waiting = DamageWait()
  while not tasks.is_canceled() {
    latest = waiting.visit(places)
    if previous is some(earlier) {
      if is_news(earlier, latest) {
        if not is_quiet { print_movements(last_in_reach, latest.in_reach) }
        latest.print(is_quiet)
      }
    } else {
      latest.print(is_quiet)
    }

    if latest.has_failing_aid { _ = tasks.sleep(retry_interval) } else { wait_for_change(places) }
    last_in_reach = latest.in_reach else last_in_reach
    previous = latest
  }
}

fn is_news(earlier: Visit, latest: Visit) -> Bool {
  latest.answer != earlier.answer
    or latest.failure != earlier.failure
    or (latest.story != earlier.story and not latest.story.is_empty())
}

fn print_movements(earlier: List<Side>?, latest: List<Side>?) {
  Console.print("")
  (some(before), some(now)) = (earlier, latest) else return
  for side in Side.all {
    (was_here, is_here) = (before.has(side), now.has(side))
    if was_here and not is_here { Console.print("The {side} aid is out of reach.") }
    if is_here and not was_here { Console.print("The {side} aid is back.") }
  }
}

// inotify only makes the next visit come sooner, so polling covers whatever can't be watched. The
// watches are made afresh each time, because a path may lead to another folder by now.
fn wait_for_change(places: Places) {
  :ok(watcher) = Watch.open() else {
    _ = tasks.sleep(poll_interval)
    return
  }

  _ = Watch.add(watcher, places.left)
  _ = Watch.add(watcher, places.right)
  _ = tasks.race(() => Watch.read(watcher), () => tasks.sleep(poll_interval))
}
