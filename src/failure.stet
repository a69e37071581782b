// Why a command didn't do its work, as a message and an exit code.
import ./settings { Level, Side }

// The ways that a request can end without being carried out.
pub type Problem =
  | wrong_side(Side)
  | strangers
  | damaged_stranger(Side)
  | no_aid
  | pairing_needs_both
  | already_paired
  | other_ceilings(left: Level, right: Level)
  | pairing_unfinished
  | not_saved
  | maybe_saved

pub data Failure { exit_code: u8, message: Text }

// The request had no effect, and never will.
pub fn refusal(message: Str) -> Failure { Failure { exit_code: 1, message } }

// The request may have taken effect, or a part of it that running it again will finish.
fn uncertain(message: Str) -> Failure { Failure { exit_code: 3, message } }

pub fn of_problem(problem: Problem) -> Failure {
  match problem {
    :wrong_side(side) => refusal("the folder for the {side} aid holds a {side.other()} aid")
    :strangers => refusal("these two aids belong to different pairs")
    :damaged_stranger(side) => refusal(
      "the {side} folder's aid is damaged, and isn't the {side.other()} aid's partner. "
        + "Its own partner can rebuild it, or `pair` can overwrite it"
    )
    :no_aid => refusal("there's no working aid in either folder")
    :pairing_needs_both => refusal("pairing needs both folders, each blank or with a readable aid")
    :already_paired => refusal("these aids are already paired")
    :other_ceilings(left, right) => refusal(
      "a new aid joins with the pair's own ceilings, {left} on the left and {right} on the right"
    )
    :pairing_unfinished =>
      uncertain("pairing was interrupted, so run it again with both aids present")
    :not_saved => refusal("the change wasn't saved, because an aid was lost during the save")
    :maybe_saved => uncertain("the change may or may not be saved, so check when the aids are back")
  }
}
