# twoears

twoears saves the settings of a pair of hearing aids, and keeps both ears on the same program even if
one aid vanishes in the middle of a save. It's a Linux command. Each aid is a folder, and there's no
third copy of the settings. You can adjust one aid while the other is away, and when that one returns,
twoears reunites them and tells you what it did.

The program, microphone direction and noise reduction have to match in both ears, and are called the
paired settings. Each ear has its own volume and tone, and a ceiling that its volume can't go above.
There are four programs, and each keeps its own settings, apart from the two ceilings, which they share.

## Try it

Build the program, and make two empty folders to stand for the aids:

    stet build -o tmp/twoears
    PATH=$PWD/tmp:$PATH
    cd "$(mktemp -d)" && mkdir left right

Pair the aids and choose a program. Then put the right aid in your pocket, turn the left one up, and
bring the right one back:

    twoears pair --left-ceiling 12 --right-ceiling 8
    twoears set --program conversation --microphone front
    mv right pocket
    twoears louder 5
    mv pocket right
    twoears status

The last command reunites the aids, and prints this:

    While alone, the left aid's volume went to 11.
    The right aid follows it 5 steps up, but stops at its ceiling of 8.
    Saved change 3 (left volume from 6 to 11, right volume from 4 to 8).
    left:  conversation program, microphone front, noise reduction mild; volume 11 of 12, tone neutral
    right: conversation program, microphone front, noise reduction mild; volume 8 of 8, tone neutral

Now switch back to the first program, and list all four:

    twoears set --program everyday
    twoears programs

Each is as it was left:

    everyday (running): microphone surround, noise reduction mild; left volume 6, tone neutral; right volume 4, tone neutral
    conversation: microphone front, noise reduction mild; left volume 11, tone neutral; right volume 8, tone neutral
    music: not used yet
    outdoors: not used yet

If you have strace, you can kill a save at its last write. The right aid alone then can't tell what
happened, and runs its standalone program. Together, the aids finish the change.

    strace -o /dev/null -e inject=/^rename:signal=KILL:when=4 twoears set --program music
    twoears --left nowhere status
    twoears status

## Commands

| Command | What it does |
|-|-|
| `pair` | Pairs two blank folders, or a blank one with an aid that has lost its partner |
| `status` | Shows what each aid runs |
| `set` | Changes any settings, all of them or none. `twoears set --help` lists them |
| `louder [N]`, `quieter [N]` | Moves the volume of each aid that's present, within its own range |
| `reset` | Puts the running program back to how a new pair starts |
| `programs` | Shows each program's settings |
| `history` | Shows what each aid remembers |
| `watch` | Keeps running, reports changes, and reunites the aids whenever one returns |

Every command begins with a recovery, which finishes or undoes a save that was cut off, rebuilds a
damaged aid from its partner, and reunites the two. It explains what it found unless you pass `-q`.
`--left` and `--right` name other folders, such as mount points.

An aid that's alone can change its own volume and tone, and nothing else. Its partner follows its
`louder` and `quieter` steps when it returns, unless its own volume was adjusted alone too. An aid
follows steps up no further than the other ended above the volume that the two had agreed, so muting
one aid and turning it back up leaves the other where it was. If one aid fails or leaves before
`louder` or `quieter` is saved, the other carries it out alone.

`set --program` switches first, and its other options apply to the new program. A program that hasn't
been used starts as a copy of the one being left. A lowered ceiling takes that ear down in every
program, and raising it again doesn't restore them.

`reset` gives the running program microphone surround, noise reduction mild, tone neutral, and each
ear half its ceiling, rounded down. That may be louder than it was. On an aid that's alone, it resets
just that ear's volume and tone, and cancels its earlier steps. Resetting the microphone and noise
reduction needs both aids.

The exit code is 0 if the work is done, 1 if it's refused or not saved, 2 for a wrong command line,
and 3 if an aid was lost before the outcome was known.

## Limits

Some mix-ups can't be seen from the folders:

- `pair` can't tell an empty mount point from a new aid. If your aid is only away, it pairs the empty
  folder, and the real aid misses every change until it's back.
- An aid that was replaced still counts as this pair's. If it comes back after more changes than its
  old partner has had, it can overwrite the pair's programs.
- An aid that's alone can't tell that it's a stranger's, so it can be adjusted like your own.
- A damaged aid that has lost its id is rebuilt with this pair's ceiling, even if it was somebody
  else's. That can take just one wrong character.
- A file that's still being copied in looks damaged, and a rebuild loses it, even a stranger's. So
  `watch` writes to neither aid until a damaged file has stayed the same for two seconds, and may show
  that aid as damaged meanwhile. A copy that stalls for that long is taken for damage. Every other
  command rebuilds at once, so don't run one during a copy.

After damage or an old backup, the files can't always show what happened. Recovery then errs on the
quiet side where it can, so you may have to raise a volume or a ceiling again:

- If a save was cut off, and the other aid is then damaged, replaced or put back from an older copy,
  the save's outcome is lost. It's finished with each ear's lower ceiling and volume. That goes even
  for a change that was reported as not saved, whose program and tones then appear. A switch keeps the
  program that it left, but can turn the new one down.
- If the memories don't match, the paired settings and the other programs come from the later aid,
  which is the one that has had more changes, or the left on a tie. The aid that's behind is no louder
  than its partner remembers, and takes its partner's record of its tone if it was on another program.
- A copy from just before a save can still undo it, even a lowered ceiling, if the other aid missed
  the end of that save. That looks like a change that was taken back.
- A rebuilt aid loses its history and whatever was adjusted on it alone. It starts from its partner's
  record of it, which may be louder than it was.

Trouble with one aid can affect the other:

- A lock that's held on one aid holds up commands for both. They wait for it, with no message.
- An aid that fails during `louder` or `quieter` may move only as far as the other could, even if
  that's not at all.
- If an aid fails during recovery, the command goes on as it would with one aid, and may exit with 0.

Files from earlier versions still open, but going back has limits:

- A version from before programs were kept counts an aid as away once this one has written to it, and
  leaves it alone. A version from before explanations were stored does the same, but only while the
  aid holds a save that this one left unfinished.

## What's proved

These rules are proved for any one run, whichever of its writes fail. That covers an aid that leaves,
a kill and a power cut. They're numbered as in NOTES.md. The claims in src/ give the exact terms.

1. **The ears agree.** If both aids still work after recovery, they run the same program, microphone
   and noise reduction, and hold the same four programs.
2. **An aid that's unsure plays safe.** It runs its standalone program if it can't tell whether a
   change of program, microphone or noise reduction was saved. Otherwise the two ears never differ in
   those, unless an aid has been damaged, replaced or put back from an old copy.
3. **Ceilings hold.** No aid runs or keeps a volume above the ceiling that it has saved for that ear.
4. **The exit code is true.** A change that's reported as saved is kept, and one that's refused or
   reported as not saved isn't, unless an aid's memory is then lost or put back from an old copy. A
   request that's allowed is carried out unless a write fails.
5. **What you set on one aid lasts.** A reunion keeps the volume and tone that were set on each aid
   alone, unless that aid was damaged or the two memories don't match.
6. **No write goes to the wrong aid.** Nothing is written if a readable aid is on the wrong side, or if
   two are from different pairs. Only `pair` writes to an empty folder, or to a damaged aid that still
   shows that it isn't the other's partner.
7. **Rebuilding or replacing an aid raises no ceiling** above what its partner had saved.
8. **Cutting a recovery off,** however often, doesn't change the settings that it comes to.
9. **A press counts once.** With both aids, `louder` and `quieter` move neither ear further than you
   asked. A reunion that's saved leaves no steps to count again.
10. **An ear rises no further than its partner did.** It follows steps up only as far as the other ear
    ended above the volume that the two had agreed for it.
11. **A program that isn't running stays as it was,** except that a lower ceiling turns it down. If the
    memories don't match, it stays as the later aid has it.
12. **A reset changes no ceiling and no other program,** nor which program is chosen, though the
    recovery before it may. With both aids, it leaves nothing for a second reset to change.

It's also proved that `watch` writes nothing while it's waiting for a damaged file to stay the same.
Noticing that a file has changed, and timing the two seconds, are only tested.

The proofs begin with what was read from each folder, and end at the call that saves a file. They take
it that a save leaves the old file or the new, that one which succeeds lasts, and that nothing else
changes the folders during a run. That the next run finds what this one left is only tested. So are the
sentences that explain a change, and with them rule 13, that a finished save leaves its reasons once in
each history.

## What's only tested

The locks, the durability of a save, the file format and older files are only tested. So are the
command line, all that's printed, the timing of `watch`, and what `pair` asks for, what it sets up for
two blank aids and how it exits. So is telling a damaged file from a good one or a later version's,
whose it was, and which copies are too old to show how a save ended. A file's checksum, ranges and
ceilings are checked each time it's read.

- The tests take either aid or both away before each file operation, simulate kills, power cuts and
  disk errors, and run commands side by side.
- They play random days that use every setting and `reset`, and compare what each aid runs and lists
  with a plain model. Runs are cut off again and again, and damaged files, blank aids and old backups
  come between the cuts.
- Random damage checks which aids are rebuilt and which are refused, and random slow copies check that
  `watch` waits.
- What a recovery says is compared with what it wrote, with the model, and with the same save uncut.
  What `watch` announces is compared with what really came and went.
- Scripts put the built program through real kills and kernel errors. Real unmounts and power cuts
  aren't tried.

## For programmers

Each folder holds one checksummed file, which is replaced by a synced rename under an flock. A save
stages the change on both aids, and then commits it on both. An aid that holds a staged change is in
doubt. Recovery finishes a change that reached both, and undoes one that didn't. A change is staged with
its explanation, so the run that finishes it can give that. Solo adjustments are kept beside the agreed
settings, and a merge is saved like any other change. So is a switch, since the agreed settings hold all
four programs.

The code is in src/:

- settings.stet, aid.stet, pair.stet and merge.stet have the rules, as functions of plain values.
- saver.stet holds the aids for one run. Its parts are pairing.stet, recovery.stet, requests.stet and
  writes.stet.
- visit.stet runs one command, watch.stet keeps visiting, and damage_wait.stet has its two seconds.
- explain.stet, report.stet and failure.stet have what the wearer is told.
- rules.stet has the terms that the claims use, which are kept apart from the code that they check.

Each .tests file is named for the rule or the module that it tests, such as following.tests or
old_copies.tests. The random days are in days.tests, and the plain model is in model.tests. The shared
helpers are in scenes.tests, cuts.tests and samples.tests.

NOTES.md has the rules that must always hold, and the finer ones that this page leaves out. To check a
change, run `stet prove --thorough` and then `stet test --thorough --scripts`.
