# twoears

A settings saver for a pair of hearing aids. Each aid is a folder, either can vanish in the middle
of a save, and there's no third copy. The program, microphone direction and noise reduction have to
match in both ears. Volume, tone and the volume ceiling belong to one ear. Each of the four programs
keeps its own settings, apart from the two ceilings, which they share.

## Try it

    stet build -o tmp/twoears
    PATH=$PWD/tmp:$PATH
    cd "$(mktemp -d)" && mkdir left right

    twoears pair --left-ceiling 12 --right-ceiling 8
    twoears set --program conversation --microphone front
    mv right pocket
    twoears louder 5
    mv pocket right
    twoears status

The last command reunites the aids:

    While alone, the left aid's volume went to 11.
    The right aid follows it 5 steps up, but stops at its ceiling of 8.
    Saved change 3 (left volume from 6 to 11, right volume from 4 to 8).
    left:  conversation program, microphone front, noise reduction mild; volume 11 of 12, tone neutral
    right: conversation program, microphone front, noise reduction mild; volume 8 of 8, tone neutral

A program comes back as it was left:

    twoears set --program everyday
    twoears programs

    everyday (running): microphone surround, noise reduction mild; left volume 6, tone neutral; right volume 4, tone neutral
    conversation: microphone front, noise reduction mild; left volume 11, tone neutral; right volume 8, tone neutral
    music: not used yet
    outdoors: not used yet

To cut a save off, have strace kill it at its last write. The right aid alone then can't tell what
happened, and runs its standalone program. Together, they finish the change.

    strace -o /dev/null -e inject=/^rename:signal=KILL:when=4 twoears set --program music
    twoears --left nowhere status
    twoears status

| Command | What it does |
|-|-|
| `pair` | Pairs two blank folders, or a blank one with an aid that has lost its partner |
| `status` | Shows what each aid runs |
| `set` | Changes any settings, all of them or none. `twoears set --help` lists them |
| `louder [N]`, `quieter [N]` | Moves the volume of each aid that's present, within its own range |
| `reset` | Puts the running program back to how a new pair starts |
| `programs` | Shows each program's settings |
| `history` | Shows what each aid remembers |
| `watch` | Keeps running, reports changes, and reunites the aids whenever one returns |

Every command recovers first, and explains what it found unless you pass `-q`. `--left` and
`--right` name other folders, such as mount points. An aid that's alone can change its own volume and
tone, and nothing else. If one aid fails or leaves before `louder` or `quieter` is saved, the other
carries it out alone, and the first follows once it can be written, unless its own volume was adjusted
alone too. An aid follows steps up no further than its partner ended above its agreed volume, so muting
one aid and turning it back up leaves the other where it was.

`set --program` switches first, and its other options apply to the new program. One that hasn't been
used starts as a copy of the one being left. A lowered ceiling takes that ear down in every program,
and raising it again doesn't restore them.

`reset` gives the running program microphone surround, noise reduction mild, tone neutral, and each
ear half its ceiling, rounded down. That may be louder than it was. On an aid that's alone, it resets
just that ear's volume and tone, and cancels its earlier steps. Resetting the microphone and noise
reduction needs both aids.

The exit code is 0 if the work is done, 1 if it's refused or not saved, 2 for a wrong command line,
and 3 if an aid was lost before the outcome was known.

## How it works

Each folder holds one checksummed file, which is replaced by a synced rename under an flock. A save
stages the change on both aids, and then commits it on both. Recovery finishes a change that reached
both, and undoes any other. A change is staged with its explanation, so the run that finishes it can
give that. Solo adjustments are kept beside the agreed settings, and a merge is saved like any other
change. So is a switch, since the agreed settings hold all four programs. src/settings.stet,
src/aid.stet, src/pair.stet and src/merge.stet have the rules, and src/saver.stet makes the writes.

Files from before programs were kept still open. Once this version has written to an aid, that
earlier one counts it as away, and leaves it alone. A version from before explanations were staged
does the same, but only while the aid holds a change that this one staged.

## When an aid is damaged or stale

The files can't always show what happened, and then recovery errs on the quiet side.

- If an aid holds a staged change, and its partner is damaged, replaced, or a copy from before the
  aid's last change, the change is finished with each ear's lower ceiling and volume. That goes even
  for one that was reported as not saved, whose program and tones then appear. A switch keeps the
  program that it left.
- If the memories don't match, the aid that's behind is no louder than its partner remembers. It
  takes its partner's other programs, and its partner's record of its tone if it was on another one.

**Both rules can lose a saved rise** of a volume or a ceiling, which then has to be made again. There
are two more limits:

- A copy from just before a save can still undo it, even a lowered ceiling, if the other aid missed
  the commit. That looks like a change that was taken back.
- A damaged aid that has lost its id is still rebuilt, with this pair's ceiling, even if it was
  somebody else's.

A file that's still being copied in looks damaged, and nothing shows whether a copy has finished. So
`watch` rebuilds a damaged aid only once it has seen that file stay the same for two seconds. Until
then it writes to neither aid, and may show that one as damaged. That leaves two ways to lose the
file, even a stranger's:

- A copy that stalls for two seconds is taken for damage, and `watch` rebuilds the aid.
- Every other command rebuilds at once, so don't run one during a copy.

## What's proved

These rules hold whichever of a run's writes fail, so they cover an aid that leaves, a kill and a
power cut. They're numbered as in NOTES.md, and src/rules.stet has the exact terms. In short:

- The *paired settings* are the program, microphone and noise reduction.
- An aid is *in doubt* while it holds a staged change, and doesn't know how that save ended.
- Two aids are *in step* if they differ only by solo adjustments and a save that was cut off. An old
  backup can put them out of step. The *later* aid is then the one with the higher change number, or
  the left on a tie.
- *With both aids* means that both still work once the command's recovery is over. If one fails during
  that, the command goes on as it would with one aid, and may exit with 0.

1. **The ears agree.** If both aids can still be read and written at the end of recovery, they run
   the same paired settings, whatever their files held before. An aid that was read is only left out
   if a write fails. No status is worked out for two aids that haven't been reunited.
2. **An aid in doubt about the paired settings runs standalone,** and no other aid with a readable
   file does. A new pair is in step, and every command leaves it so. Two aids that are in step never
   run different paired programs, and one that runs a paired program alone has the one that recovery
   settles on.
3. **Ceilings hold.** An aid's volume is never above the ceiling in its own file, or the lower of
   the two if it's in doubt. Recovery takes a ceiling or a volume above what that aid had saved only
   by finishing a change that both aids had or, for a volume, by following the partner's steps. A
   damaged aid starts from its partner's record of it, which may be louder than it was. If the aids
   are out of step, no ear ends up louder than the later aid remembers.
4. **The exit code of a change is true.** After a `set`, `reset`, `louder` or `quieter` with both
   aids, the next whole recovery comes to the new settings if the code was 0, to the old ones if it
   was 1, and to one or the other if it was 3. But an aid that fails during `louder` or `quieter` may
   move only as far as the other could, even if that's not at all. With one aid, 0 means that it
   holds the adjustment, and 1 that it doesn't. A `set` or a button changes just what it names, apart
   from what a switch brings back, and volumes that a lowered ceiling takes down. A request that's
   allowed is carried out unless a write fails.
5. **Solo adjustments last, and steps count once.** An aid records just the steps that moved its
   volume. Between aids that are in step, a reunion keeps each solo volume and tone, even one set in
   doubt, and an ear whose volume was left alone follows its partner's steps. If they add up to
   louder, it follows only as far as the partner ended above the volume that recovery settles on. A
   reunion changes no other setting, and leaves nothing to merge again.
6. **No write goes to the wrong aid.** A run stops before its work if an aid that it can read is on
   the wrong side or from another pair. No write changes a readable aid's pair or side, gives it a
   partner from another pair, or replaces a file that's recognized as a later version's. Only `pair`
   writes to an empty folder, or goes on when a damaged aid still shows that it isn't the other's
   partner. The program has no other way to change a file.
7. **Rebuilding or replacing an aid raises no ceiling** above what its partner had committed. A change
   whose outcome is lost gives each ear the lower of its two ceilings and volumes, before any steps are
   followed. That leaves the aid that was in doubt as loud as it was, though an old copy's lower
   ceiling can then turn it down.
8. **Cutting a recovery off,** however often, doesn't change the settings that it comes to. The same
   goes for joining a blank aid to a pair.
9. **A press moves each ear once at most.** A `louder` or `quieter` that begins with both aids moves
   each one that's still there, and fails only if neither is. No ear goes further than the steps that
   were asked for, then or at the next reunion.
10. **A program that isn't running stays as it was,** except that its volume comes down to a lower
    ceiling. That holds for every request, merge and change whose outcome is lost, so solo adjustments
    reach only the program that recovery settles on. If the aids are out of step, the other programs
    are as the later aid has them. A switch brings a program back as it was left, or copies the running
    one if it hasn't been used. But if the switch's outcome is lost, rule 7 can turn that program down.
11. **No program holds a volume above that ear's ceiling,** in any settings that are read or made.
12. **Both aids hold the same four programs** if both can still be read and written at the end of
    recovery, whatever their files held before. A rebuilt or new aid gets its partner's.
13. **A reset changes no ceiling, no other program, and not which program is chosen.** The recovery
    before it still may, and rule 2 still holds if it's cut off. With both aids, it gives the running
    program a new pair's settings. On one, it gives that ear tone neutral and half the ceiling that it
    runs under. If the aids are in step, their reunion keeps both of those, and the other ear keeps
    its tone and follows no steps, apart from any in a merge that had reached both aids.
14. **A second reset changes nothing.** The settings that a reset makes have nothing to put back, and
    with both aids, a request that has nothing to change writes nothing. That the second run finds
    what the first saved is only tested.
15. **An ear rises no further than its partner did.** Once any doubt has ended, a reunion turns an ear
    up by no more than the other ends above its agreed volume, whatever their files held.

It's also proved that a visit by `watch` writes nothing if it finds a damaged file that it wasn't told
has stayed the same. Noticing that a file has changed, and timing the two seconds, are only tested.

### Where the proofs stop

- They begin with what was read from each folder, and end at the call that saves a file. They take
  it that a save leaves the old file or the new, that one which succeeds lasts, and that nothing
  else changes the folders during a run.
- Each is about one run. That the next run finds what this one left isn't proved, and is false if a
  file is damaged, replaced or restored from a backup in between. NOTES.md says what happens then.
- An aid alone can't tell that it's a stranger's, and nor can a damaged file that has lost its id,
  which can take just one wrong character. So rule 6 covers only strangers that are seen together,
  and that still show whose they are.
- They're about the settings, and not the sentences that explain them. So rule 16, that a finished save
  leaves its reasons once in each history, is only tested.

## What's only tested

The locks, the durability of a save, the file format and older files, telling a damaged file from a
good one or a later version's, and whose it was, telling which copies are too old to show how a save
ended, the command line, all that's printed, what `pair` sets up for two blank aids, what it asks for
and how it exits, and the timing of `watch`. So is how the rules add up over many runs.

- The tests take either aid or both away before each file operation, simulate kills, power cuts and
  disk errors, and run commands side by side.
- Drawn days use every setting and `reset`, and what each aid runs and lists is compared with a plain
  model (src/plain.tests). In src/days.tests they're cut off again and again, aids are adjusted while
  in doubt, and damaged files, blank aids and old backups come between the cuts. Each of those three
  is also tried after a cut at every point of one save, and the recovery from each is cut at every
  point too.
- Drawn damage checks which aids are rebuilt and which are refused. What a recovery says is compared
  with what it wrote, and what `watch` announces with what really came and went. Drawn slow copies
  check that `watch` waits.
- On drawn days, a merge's "Saved" line is compared with the model, a save that's cut off and finished
  with the same save uncut, and what an old copy in doubt is told with what its partner had committed.
- Scripts put the built program through real kills and kernel errors. Real unmounts and power cuts
  aren't tried.

A file's checksum, ranges and ceilings are checked at run time, each time it's read.
