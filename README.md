# twoears

A settings saver for a pair of hearing aids. Each aid is a folder, either can vanish in the middle
of a save, and there's no third copy. The program, microphone direction and noise reduction have to
match in both ears. Volume, tone and the volume ceiling belong to one ear. Each of the four programs
keeps its own settings, apart from the two ceilings, which they share.

## Try it

    stet build -o tmp/twoears
    PATH=$PWD/tmp:$PATH
    cd "$(mktemp -d)" && mkdir left right

    twoears pair --left-ceiling 12 --right-ceiling 8
    twoears set --program conversation --microphone front
    mv right pocket
    twoears louder 5
    mv pocket right
    twoears status

The last command reunites the aids:

    While alone, the left aid's volume went to 11.
    The right aid follows it 5 steps up, but stops at its ceiling of 8.
    Saved change 3 (left volume from 6 to 11, right volume from 4 to 8).
    left:  conversation program, microphone front, noise reduction mild; volume 11 of 12, tone neutral
    right: conversation program, microphone front, noise reduction mild; volume 8 of 8, tone neutral

A program comes back as it was left:

    twoears set --program everyday
    twoears programs

    everyday (running): microphone surround, noise reduction mild; left volume 6, tone neutral; right volume 4, tone neutral
    conversation: microphone front, noise reduction mild; left volume 11, tone neutral; right volume 8, tone neutral
    music: not used yet
    outdoors: not used yet

To cut a save off, have strace kill it at its last write. The right aid alone then can't tell what
happened, and runs its standalone program. Together, they finish the change.

    strace -o /dev/null -e inject=/^rename:signal=KILL:when=4 twoears set --program music
    twoears --left nowhere status
    twoears status

| Command | What it does |
|-|-|
| `pair` | Pairs two blank folders, or a blank one with an aid that has lost its partner |
| `status` | Shows what each aid runs |
| `set` | Changes any settings, all of them or none. `twoears set --help` lists them |
| `louder [N]`, `quieter [N]` | Moves the volume of each aid that's present, within its own range |
| `reset` | Puts the running program back to how a new pair starts |
| `programs` | Shows each program's settings |
| `history` | Shows what each aid remembers |
| `watch` | Keeps running, reports changes, and reunites the aids whenever one returns |

Every command recovers first, and explains what it found unless you pass `-q`. `--left` and
`--right` name other folders, such as mount points. An aid that's alone can change its own volume and
tone, and nothing else. If one aid fails or leaves before `louder` or `quieter` is saved, the other
carries it out alone, and the first follows once it can be written, unless its own volume was adjusted
alone too. An aid follows steps up no further than its partner ended above its agreed volume, so muting
one aid and turning it back up leaves the other where it was.

`set --program` switches first, and its other options apply to the new program. One that hasn't been
used starts as a copy of the one being left. A lowered ceiling takes that ear down in every program,
and raising it again doesn't restore them.

`reset` gives the running program microphone surround, noise reduction mild, tone neutral, and each
ear half its ceiling, rounded down. That may be louder than it was. On an aid that's alone, it resets
just that ear's volume and tone, and cancels its earlier steps. Resetting the microphone and noise
reduction needs both aids.

The exit code is 0 if the work is done, 1 if it's refused or not saved, 2 for a wrong command line,
and 3 if an aid was lost before the outcome was known.

## How it works

Each folder holds one checksummed file, which is replaced by a synced rename under an flock. A save
stages the change on both aids, and then commits it on both. Recovery finishes a change that reached
both, and undoes any other. A change is staged with its explanation, so the run that finishes it can
give that. Solo adjustments are kept beside the agreed settings, and a merge is saved like any other
change. So is a switch, since the agreed settings hold all four programs. src/settings.stet,
src/aid.stet, src/pair.stet and src/merge.stet have the rules, and src/saver.stet makes the writes.

Files from before programs were kept still open. Once this version has written to an aid, that
earlier one counts it as away, and leaves it alone. A version from before explanations were staged
does the same, but only while the aid holds a change that this one staged.

## When an aid is damaged or stale

The files can't always show what happened, and then recovery errs on the quiet side.

- If an aid holds a staged change, and its partner is damaged, replaced, or a copy from before the
  aid's last change, the change is finished with each ear's lower ceiling and volume. That goes even
  for one that was reported as not saved, whose program and tones then appear. A switch keeps the
  program that it left.
- If the memories don't match, the aid that's behind is no louder than its partner remembers. It
  takes its partner's other programs, and its partner's record of its tone if it was on another one.

**Both rules can lose a saved rise** of a volume or a ceiling, which then has to be made again. There
are more limits:

- A copy from just before a save can still undo it, even a lowered ceiling, if the other aid missed
  the commit. That looks like a change that was taken back.
- A damaged aid that has lost its id is still rebuilt, with this pair's ceiling, even if it was
  somebody else's. That can take just one wrong character.
- An aid that's alone can't tell that it's a stranger's, so it can be adjusted like your own.
- A rebuilt aid starts from its partner's record of it, which may be louder than it was.
- If a switch's outcome is lost, the lower volumes can turn the new program down for good.
- An aid that fails during `louder` or `quieter` may move only as far as the other could, even if
  that's not at all.
- If an aid fails during recovery, the command goes on as it would with one aid, and may exit with 0.

A file that's still being copied in looks damaged, and nothing shows whether a copy has finished. So
`watch` rebuilds a damaged aid only once it has seen that file stay the same for two seconds. Until
then it writes to neither aid, and may show that one as damaged. That leaves two ways to lose the
file, even a stranger's:

- A copy that stalls for two seconds is taken for damage, and `watch` rebuilds the aid.
- Every other command rebuilds at once, so don't run one during a copy.

## What's proved

These rules are proved for any one run, whichever of its writes fail. That covers an aid that leaves,
a kill and a power cut. They're numbered as in NOTES.md. The claims in src/ give the exact terms.

1. **The ears agree.** If both aids still work after recovery, they run the same program, microphone
   and noise reduction, and hold the same four programs.
2. **An aid that's unsure plays safe.** It runs its standalone program if it can't tell whether a
   change of program, microphone or noise reduction was saved. Otherwise the two ears never differ in
   those, unless an aid has been replaced or put back from an old copy.
3. **Ceilings hold.** No aid runs or keeps a volume above the ceiling that it has saved for that ear.
4. **The exit code is true.** A change that's reported as saved is kept, and one that's refused or
   reported as not saved isn't, unless an aid's memory is then lost or put back from an old copy.
5. **What you set on one aid lasts.** A reunion keeps the volume and tone that were set on each aid
   alone, unless that aid was damaged or the two memories don't match.
6. **No write goes to the wrong aid.** Nothing is written if a readable aid is on the wrong side, or if
   two are from different pairs. Only `pair` writes to an empty folder, or to a damaged aid that still
   shows that it isn't the other's partner.
7. **Rebuilding or replacing an aid raises no ceiling** above what its partner had saved.
8. **Cutting a recovery off,** however often, doesn't change the settings that it comes to.
9. **A press counts once.** With both aids, `louder` and `quieter` move neither ear further than you
   asked. A reunion that's saved leaves no steps to count again.
10. **An ear rises no further than its partner did.** It follows steps up only as far as the other ear
    ended above the volume that the two had agreed for it.
11. **A program that isn't running stays as it was,** except that a lower ceiling turns it down. If the
    memories don't match, it stays as the later aid has it.
12. **A reset changes no ceiling and no other program,** nor which program is chosen. With both aids,
    it leaves nothing for a second reset to change.

It's also proved that `watch` writes nothing while it's waiting for a damaged file to stay the same.
Noticing that a file has changed, and timing the two seconds, are only tested.

The proofs begin with what was read from each folder, and end at the call that saves a file. They take
it that a save leaves the old file or the new, that one which succeeds lasts, and that nothing else
changes the folders during a run. That the next run finds what this one left is only tested. So are the
sentences that explain a change, and with them rule 13, that a finished save leaves its reasons once in
each history.

## What's only tested

The locks, the durability of a save, the file format and older files, telling a damaged file from a
good one or a later version's, and whose it was, telling which copies are too old to show how a save
ended, the command line, all that's printed, what `pair` sets up for two blank aids, what it asks for
and how it exits, and the timing of `watch`. So is how the rules add up over many runs.

- The tests take either aid or both away before each file operation, simulate kills, power cuts and
  disk errors, and run commands side by side.
- Drawn days use every setting and `reset`, and what each aid runs and lists is compared with a plain
  model (src/plain.tests). In src/days.tests they're cut off again and again, aids are adjusted while
  in doubt, and damaged files, blank aids and old backups come between the cuts. Each of those three
  is also tried after a cut at every point of one save, and the recovery from each is cut at every
  point too.
- Drawn damage checks which aids are rebuilt and which are refused. What a recovery says is compared
  with what it wrote, and what `watch` announces with what really came and went. Drawn slow copies
  check that `watch` waits.
- On drawn days, a merge's "Saved" line is compared with the model, a save that's cut off and finished
  with the same save uncut, and what an old copy in doubt is told with what its partner had committed.
- Scripts put the built program through real kills and kernel errors. Real unmounts and power cuts
  aren't tried.

A file's checksum, ranges and ceilings are checked at run time, each time it's read.
