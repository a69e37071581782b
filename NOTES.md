# Notes

## Rules that must always hold
1. When both aids are present, recovery leaves them with the same paired settings and the same four
   programs, wherever a save was cut off.
2. An aid that can't tell whether a paired change committed runs its standalone program. So my two
   ears never run two different paired programs, wherever a save was cut off.
3. Neither ear is ever louder than its own ceiling, in any program, whatever is merged.
4. A change that I was told is saved stays saved, and one that I was told isn't saved never appears.
   The exceptions are a change whose outcome is lost, and an old backup, as README.md describes.
5. A reunion doesn't undo what I set on one aid alone. The exceptions are an aid that's rebuilt, and
   one that's behind its partner.
6. Somebody else's aid, or an aid on the wrong side, is never written to. The exceptions are an aid
   whose id was lost to damage, and a stranger's aid that's alone, which can't tell that it's one.
7. Rebuilding or replacing an aid never raises a ceiling above what its partner had committed.
8. Cutting a recovery off doesn't change what it comes to.
9. One press of a volume button moves each ear once at most, wherever the run is cut off, and no
   reunion counts a step twice.
10. An ear follows its partner up no further than that partner ended above its agreed volume.
11. A program that isn't running never changes, except that a lower ceiling takes its volume down.
12. A reset never changes a ceiling, or which program is running. With both aids, a second reset
    straight after a saved one changes nothing. Rule 2 comes first, so an aid that's left in doubt
    about a reset of the microphone or noise reduction runs standalone for that time.
13. Wherever a save is cut off, finishing it leaves its reasons once in each aid's history.

## Other rules

### Settings
- Volumes and ceilings run from 0 to 20, and a volume above the ceiling is refused. A new pair starts
  on the everyday program, and has used no other.
- A ceiling that recovery lowers takes every program down, as one that's set does. A `set` names each
  program that it turns down, apart from the one that then runs.
- With both aids, a request that has nothing to change writes nothing.
- With both aids, a `set` or a `reset` is saved on both or neither. If one is lost, the other doesn't
  go on alone.

### One aid alone
- A folder that's missing or empty counts as an aid that's away. An aid that can't be read or written,
  as on a full disk, is away for the rest of that run.
- A `louder` or `quieter` that one aid carries out after the other has failed has the explanation and
  exit code of an aid that's alone.
- Only the steps that really moved the volume are passed on. A volume that's set outright stays in its
  ear, and cancels that aid's earlier steps. An aid counts as adjusted even if it ended where it began.
- Rule 10 also limits steps after a solo `set` or `reset`, but never steps that add up to quieter. For
  an aid that was in doubt, the agreed volume is the one that the change gave it, or its committed one
  if the change is undone. The explanation counts only the steps within that limit, and says nothing of
  following if there are none.
- Solo adjustments go to the program that recovery settles on, even if they were made in doubt about a
  switch. A switch in the same run comes after that merge.
- `reset` sets that ear's volume and tone outright, even if they're at the start already. In doubt, it
  halves the lower of the two possible ceilings. It can't cancel steps whose merge has reached both
  aids. Unless the aid runs the starting microphone and noise reduction, a line says that resetting
  those needs both aids, in place of any "Nothing needed changing.", and the exit code is 0. Nor are
  they reset when the partner returns, which takes another `reset`.
- `programs` lists what that aid has committed, with its own solo adjustments. None is marked as running
  if the aid is standalone. With no working aid, it fails.

### A save that's cut off
- If an aid leaves before both have staged a change, the change is taken back from the other, which
  isn't left in doubt. If it leaves later, the change is saved, and it catches up when it returns.
- The standalone program has the microphone on surround and noise reduction off. An aid that's alone
  but in no doubt keeps its paired program, and so does one whose doubt is only about per-ear settings.
- An aid in doubt takes the lower of its two possible volumes and ceilings, and keeps its old tone. It
  can still be adjusted, and the adjustment lasts however the save ended.
- A run that finishes a change gives all of that change's lines, with "Finished" in place of "Saved",
  even if one aid had committed it. It doesn't repeat what the cut run had completed before that change,
  such as a rebuild or a merge. A change that's undone, whose outcome is unknown, or that was staged
  before reasons were stored, gets only the line that says how it ended.

### Damaged and new aids
- A damaged aid that's alone runs standalone at volume 0 and can't be adjusted.
- A rebuilt or new aid gets every program from its partner. A blank aid joins a pair only with the
  ceilings that the pair already has, or the lower ones of a save whose outcome is lost.
- A damaged aid that still names another pair or side is refused beside a good one, like any stranger.
  `pair` takes it as it would a blank aid.
- If each folder is blank or damaged, `pair` starts afresh. An old partner that was only away is a
  stranger from then on.

### Old copies
- If the memories don't match, each ear keeps its own volume and tone where README.md doesn't say
  otherwise, under the lower of its two ceilings, and neither follows the other's steps. What the aid
  that's behind takes from its partner overrides even a volume or a tone that was set on it alone. An
  aid that was replaced, and then turns up, counts as an old copy.
- If an aid holds a staged change, and its partner has committed a different one with that number or a
  higher one, the aid drops it and counts as an old copy. It's said to have been still unsure of that
  change, and not to have undone it, since the change may be in force.
- If the memories don't match, the "Saved" or "Finished" line compares with the later aid. A line about
  one aid's doubt, or about a change that's undone or whose outcome is unknown, compares with that
  aid's own memory.

### A save whose outcome is lost
- A partner's copy is too old to show the outcome if it's from before the last change that the aid
  committed. One that had staged that change isn't. It finishes it, and can then undo the next save.
- The aid's solo adjustments last, and its steps in doubt count from the lower volume. The finished
  change is written to it first, so while it can't be written, its partner isn't rebuilt.
- If the change was a merge, an ear's two possible volumes are the ones before and after it. So an ear
  that would have followed its partner up stays where it was.

### Files and output
- Aids that were fitted before programs were kept have used only the one that they run. A switch that
  they had staged by then keeps the program that it left only if its outcome is unknown.
- A file with a good checksum that this version can't read is never replaced, and nor is one of over
  1 MiB. Its aid counts as away.
- Each aid keeps its latest 100 lines of history.
- If its output can't be written, a command exits with 101, though its change may have been saved.

### `watch`
- It sees a returning aid within about a second. While an aid is present but failing, it looks only
  every 30 seconds, to spare the other's flash.
- A damaged file has stayed the same only if it's the same file, with the same bytes and modification
  time. Its two seconds start again if it was out of sight.
