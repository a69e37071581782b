# Notes

## Rules that must always hold
1. When both aids are present, recovery leaves them with the same paired settings and the same four
   programs, wherever a save was cut off.
2. An aid that can't tell whether a paired change committed runs its standalone program. So my two
   ears never run two different paired programs, wherever a save was cut off.
3. Neither ear is ever louder than its own ceiling, in any program, whatever is merged.
4. A change that I was told is saved stays saved, and one that I was told isn't saved never appears.
   The exceptions are a change whose outcome is lost, and an old backup, as README.md describes.
5. A reunion doesn't undo what I set on one aid alone. The exceptions are an aid that's rebuilt, and
   one that's behind its partner.
6. Somebody else's aid, or an aid on the wrong side, is never written to. The exceptions are an aid
   whose id was lost to damage, and a stranger's aid that's alone, which can't tell that it's one.
7. Rebuilding or replacing an aid never raises a ceiling above what its partner had committed.
8. Cutting a recovery off doesn't change what it comes to.
9. One press of a volume button moves each ear once at most, wherever the run is cut off, and no
   reunion counts a step twice.
10. An ear follows its partner up no further than that partner ended above its agreed volume.
11. A program that isn't running never changes, except that a lower ceiling takes its volume down.
12. A reset never changes a ceiling, or which program is running. With both aids, a second reset
    straight after a saved one changes nothing. Rule 2 comes first, so an aid that's left in doubt
    about a reset of the microphone or noise reduction runs standalone for that time.
13. Wherever a save is cut off, finishing it leaves its reasons once in each aid's history.

## Other rules
- Volumes and ceilings run from 0 to 20. A new pair starts on the everyday program, with each ear at
  half its ceiling, rounded down, and has used no other.
- Each program has its own microphone, noise reduction, volumes and tones. The ceilings are shared.
- `set --program` brings a program back as it was left, in one change. One that hasn't been used starts
  as a copy of the one being left. The other options apply to the new program. Any other request
  adjusts only the running one.
- `reset` recovers first, and then gives the running program a new pair's settings, under the present
  ceilings. With both aids it's saved as a `set` is, so if one is lost, the other doesn't go on alone.
- On one aid, `reset` sets that ear's volume and tone outright, even if they're at the start already.
  In doubt, it halves the lower of the two possible ceilings. It can't cancel steps whose merge has
  reached both aids. Unless the aid runs the starting microphone and noise reduction, a line says that
  resetting those needs both aids, in place of any "Nothing needed changing." The exit code is still 0.
  Nor are they reset when the partner returns, which takes another `reset`.
- Solo adjustments go to the program that recovery settles on, even if they were made in doubt about a
  switch. A switch in the same run comes after that merge.
- Aids that were fitted before programs were kept have used only the one that they run. A switch that
  they had staged by then keeps the program that it left only if its outcome is unknown.
- With one aid, `programs` lists what that aid has committed, with its own solo adjustments. None is
  marked as running if the aid is standalone. With no working aid, it fails as `history` does.
- The standalone program has the microphone on surround and noise reduction off. An aid that's alone
  but in no doubt keeps its paired program, and so does one whose doubt is only about per-ear settings.
- An aid in doubt takes the lower of its two possible volumes and ceilings, and keeps its old tone. It
  can still be adjusted, and the adjustment lasts however the save ended.
- If an aid leaves before both have staged a change, the change is taken back from the other, which
  isn't left in doubt. If it leaves later, the change is saved, and it catches up when it returns.
- If `louder` or `quieter` is taken back like that, or one aid can't be written, the other carries it
  out alone in the same run, with the explanation and exit code of an aid that's alone. `set` doesn't.
- A run that finishes a change gives all of that change's lines, with "Finished" in place of "Saved",
  even if one aid had committed it. It doesn't repeat what the cut run had completed before that change,
  such as a rebuild or a merge. A change that's undone, whose outcome is unknown, or that was staged
  before reasons were stored, gets only the line that says how it ended.
- A volume above the ceiling is refused. A ceiling that's lowered, by `set` or by recovery, takes that
  ear's volume down in every program, and raising it again doesn't restore them. A `set` names each
  program that it turns down, apart from the one that then runs.
- Steps of `louder` and `quieter` on one aid are passed on when its partner returns, but only those
  that really moved the volume. A volume that's set outright stays in its ear, and cancels that aid's
  earlier steps. An aid whose own volume was adjusted doesn't follow, even if it ended where it began.
- Rule 10 also limits steps after a solo `set` or `reset`. For an aid that was in doubt, the agreed
  volume is the one that the change gave it, or its committed one if the change is undone. Steps that
  add up to quieter are passed on in full. The explanation counts only the steps within that limit, and
  says nothing of following if there are none.
- A folder that's missing or empty counts as an aid that's away, and only `pair` writes to an empty
  one. An aid that can't be read or written, as on a full disk, is away for the rest of that run.
- A damaged aid that's alone runs standalone at volume 0 and can't be adjusted. Its partner rebuilds
  it without asking, which loses its solo adjustments and its history. A rebuilt or new aid gets every
  program from its partner.
- A damaged aid that still names another pair or side is refused beside a good one, like any stranger.
  Only `pair` takes it, as it would a blank aid.
- If each folder is blank or damaged, `pair` starts afresh. An old partner that was only away is a
  stranger from then on.
- A file with a good checksum that this version can't read is never replaced, and nor is one of over
  1 MiB. Its aid counts as away.
- If an aid comes back from an old backup, the pair takes the paired settings with the higher change
  number (the left's on a tie). Each ear keeps its own volume and tone, under the lower of its two
  ceilings, and neither follows the other's steps. But the aid with the lower change number (the right
  on a tie) comes down to its partner's record of its volume, if that's lower, even from a volume that
  was set on it alone. An aid that was replaced, and then turns up, counts as such a backup.
- The programs that aren't running come from the aid whose paired settings are used. If the other aid
  was on another program, it takes its partner's record of its tone, even over one set on it alone.
- If an aid holds a staged change, and its partner has committed a different one with that number or a
  higher one, the aid drops it and counts as an old copy. It's said to have been still unsure of that
  change, and not to have undone it, since the change may be in force.
- If the memories don't match, the "Saved" or "Finished" line compares with the aid whose paired
  settings are used. A line about one aid's doubt, or about a change that's undone or whose outcome is
  unknown, compares with that aid's own memory.
- If an aid holds a staged change, and its partner is damaged, or blank and being paired, or a copy
  from before the last change that the aid committed, the outcome is unknown. The change is finished,
  but each ear gets the lower of its two possible ceilings and volumes, and the aid's solo adjustments
  last. Its steps in doubt count from that lower volume. This is written to the aid first, so while it
  can't be written, its partner isn't rebuilt. A switch keeps the program that it left.
- If that change was a merge, an ear's two possible volumes are the ones before and after it. So an ear
  that would have followed its partner up stays where it was.
- A copy that had staged the aid's last change isn't from before it. It finishes that change, and can
  then undo the next save, like any copy from just before one.
- A blank aid joins a pair only with the ceilings that the pair already has, or those lower ones.
- If its output can't be written, a command exits with 101, though its change may have been saved.
- Each aid keeps its latest 100 lines of history.
- `watch` sees a returning aid within about a second. While an aid is present but failing, it looks
  only every 30 seconds, to spare the other's flash.
- For `watch`, a damaged file has stayed the same only if it's the same file, with the same bytes and
  modification time. Its two seconds start again if it was out of sight.
