// Pairs of aids for tests to start from.
import ./merge
import ./pair { Pair }
import ./settings { Request, Settings }

// The left ear is at 6 of 12, and the right at 4 of 8.
pub fn fitted() -> Pair { Pair.new(Settings.new(12, 8)) }

// The two aids once both have staged the request.
pub fn staging(before: Pair, request: Request) -> Pair {
  before.staging(before.left.current.agreed.settings.changed(request))
}

// The two volumes that a merge comes to.
pub fn merged_volumes(pair: Pair) -> (Int, Int) {
  (merge.settings(pair).left.volume, merge.settings(pair).right.volume)
}
