# Reviews

Both bugs below have since been fixed, and so have three of the risks: a `watch` that destroys a file
that's being copied in, unmuting that takes the other ear to its ceiling, and a cut save's lost reasons.

## 2027-01-09, at bbaa038

I tried the built program with about 50,000 drawn commands, with kills, disk errors and absent aids,
and half of the time with old backups and files cut short. I also tried a cut and two flipped bits at
every byte of a file, links and pipes in place of a file or folder, nested folders, a held lock, two
watches at once, odd command lines, and files from before programs were kept.

I found no broken rule among the fourteen in NOTES.md, and no panic. Both bugs are in what the wearer
is told. Each example begins with `mkdir left right` and
`twoears pair --left-ceiling 12 --right-ceiling 8`.

### Bugs

**1. If the left aid is an old copy, the reunion reports a fall as a rise, and hides a lowered ceiling.**

    cp left/twoears.aid backup
    twoears set --right-ceiling 18 --right-volume 16
    cp backup left/twoears.aid
    twoears status

The right aid, which was never touched, goes from 16 of 18 to 8 of 8, as NOTES.md says it should. So
the explanation should have "right ceiling from 18 to 8, right volume from 16 to 8". SPEC.md has the
saver explain what happened, and with the sides swapped it does name both. What it printed was:

    The aids' memories don't match, as if one had been restored from an old copy. Using the right aid's paired settings, and the lower of any two ceilings.
    Saved change 3 (right volume from 4 to 8).

The same lines go into both histories. On the right aid they come straight after "right volume from 4
to 16". The wearer reads that an ear was turned up when it was halved, and isn't told which ceiling
has to be set again. With `set --left-ceiling 18 --left-volume 16 --left-tone bright` in the second
line, all three saved settings are lost, and the last line is just "Saved change 3."

**2. A change that was saved, and is still in force, is reported as undone.**

    strace -o /dev/null -e inject=/^rename:signal=KILL:when=4 twoears set --microphone front
    cp right/twoears.aid backup
    twoears status
    twoears louder
    cp backup right/twoears.aid
    twoears status

Both ears rightly stay on microphone front, so nothing should say that this change was undone. But
the last command begins with "Undid change 2 (microphone from surround to front) on the right aid,
since the left aid didn't have it." The left aid had committed it. No later line mentions the
microphone, apart from the status.

### For the owner to decide

I saw each of these. All but the last are as README.md or NOTES.md describes, but could hurt a wearer.

- **One wrong character can get a stranger's aid overwritten with a higher ceiling.** I put an `x` in
  the first digit of the id of another pair's right aid, whose ceiling was 3. Plain `status` rebuilt it
  at volume 4 of 8, and its own partner then refused it. The rest of the id still showed whose it was.
- **A backup can undo a lowered ceiling.** `set --right-ceiling 2` exited with 0, though the right aid
  missed the commit. Once the left was restored from just before it, the right ear was back at 4 of 8.
  An old copy that's worn alone also runs under its old ceiling, and keeps it if its partner is damaged.
- **`pair` can cut off the only good copy.** With the left aid damaged and the right one's mount point
  empty, it starts afresh and says only "Paired the two aids." The real right aid, which still holds
  every program, is then refused as a stranger.
- **A rebuild can take a muted ear to its ceiling.** The right aid was set to 0 alone and then damaged,
  and the left went up 4 alone. The reunion put the right ear at 8 of 8.
- **`quieter` can exit with 0 and never turn the loud ear down.** With the left at 12 and its disk
  full, and the right at 0, `quieter 5` moved neither ear, then or at the reunion.
- **A switch whose outcome is lost overwrites the new program's volumes.** Music was saved at 12 and 8,
  and everyday at 1 and 1. After a cut switch to music and a damaged left aid, music held 1 and 1.
- **A change that was "not saved" can appear.** A switch to music exited with 1, the left aid was then
  damaged, and both ears came up on music.
- **A solo `reset` can reach a program that the wearer hasn't heard yet.** In doubt about a switch to
  music, it replaced music's saved left volume, and left everyday as it was.
- **`reset` can exit with 0 when it's half done.** On one aid it leaves the microphone, which is the
  open question in NOTES.md. That also happens with both aids present, if one fails during the merge
  before it. With `-q`, no line says that anything was left.
- **One aid's lock stops the other's volume buttons.** While `flock right sleep 12` ran, `quieter`
  waited with no message until I ended it after 10 seconds. A run that's stuck on one aid would do that.

## 2027-01-09, a second look, at 94d7cab

**I found no new bug.** The code is as it was at bbaa038, so the two above still stand. I tried:

- An error or a signal at each system call of a `set`, a `reset`, a `quieter` and a merge, in about
  4,500 runs. No exit code was false, though a `reset` could be half done, as listed above.
- About 3,700 commands beside a `watch`, while the folders were really being moved away and back. No
  step was lost or counted twice, the exit codes were true, and the ears agreed after each.
- 400 drawn days that mix this version with the one from before programs were kept (1bf1f64), with
  kills and disk errors. The aids never fell out of step, or ran two different paired programs.
- A `watch` through links that appear or are pointed elsewhere, with both folders gone, and under 80
  seconds of constant file events, in which its memory and open files stayed level.
- Signals while waiting for a lock, files left by killed saves, closed output, folder names that
  aren't UTF-8, a later version's extra fields, and odd dates and text in the history.

### For the owner to decide

I saw each of these. None breaks what README.md or NOTES.md describes, but each could hurt a wearer.
Each begins with the same pair as above, and the worst come first.

- **A `watch` destroys a good file that's still being copied in.** The right aid was set to volume 1
  alone, and its file was brought back by an `mv` from another disk, slowed by 50 ms. The watch took the
  empty file for damage, and rebuilt the aid at volume 4. `mv` exited with 0 and removed the only good
  copy, with its history. `(sleep 0.05; cat theirs) > right/twoears.aid` likewise gets a stranger's aid,
  with a ceiling of 3, rebuilt at 4 of 8. It never happened in 360 copies at full speed.
- **A replaced aid can overwrite every program, even after it has gone to somebody else.** I replaced
  the right aid, and paired the old one with a blank left aid. That second pair ran `reset` and
  `set --program outdoors --left-ceiling 5`. Beside my left aid, the old one wasn't refused, and plain
  `status` took its settings. My music program lost its microphone and tone, on my new right aid too
  once that was back. The old aid counts as a backup, and wins if it has been changed more often.
- **`pair` takes an empty mount point for a new aid, though the real one is only away.** It exits with
  0. Then `set --program music --right-ceiling 2` says "Saved", while the real right aid goes on running
  everyday at 4 of 8. So the ears run two different paired programs until it's back.
- **Muting one aid and turning it back up takes the other ear to its ceiling.** With the right aid away,
  `set --left-volume 0` and `louder 6` leave the left at 6, where it began. The reunion takes the right
  from 4 to 8 of 8, since it follows the steps up and not the fall.
- **A save that's cut off loses its reasons for good.** `set --left-ceiling 4`, killed at its third
  rename, is finished by the next command. That takes music from 12 to 4, but no output or history names
  music. If the merge with an old backup is cut there, nothing ever says that the memories didn't match.
  The old right aid's history has just "Finished change 3, since both aids had staged it.", though that
  change took its ceiling from 18 to 8.
- **A failing aid doesn't always follow `quieter` later.** The right aid went up to 8 alone, and came
  back with a full disk. `quieter 5` exited with 0 and took the left to 1, but the right stayed at 8 of 8
  once it could be written. NOTES.md has that rule, but README.md says only that such an aid follows.
- **A stranger's aid that's alone can be turned up,** as README.md warns. `louder 10` took one to 20,
  and its own partner later followed to its ceiling. Rule 6 in NOTES.md doesn't have that exception.
- **`programs` can mark a volume as running that isn't.** A right aid that missed the commit of
  `set --right-ceiling 2` runs at 2 of 2 alone, but lists "everyday (running)" with right volume 8.
- **A `watch` hides an aid that keeps losing its memory.** With every read of the right aid's file coming
  back empty, it rebuilt that aid each second, but said so only once, and showed it as healthy.
- **One error makes a `watch` wait 30 seconds.** After a single ENODEV in a merge, as from an aid that's
  unplugged and put straight back, the right ear waited that long to follow a `quieter 3`.
