# twoears

A settings saver for a pair of hearing aids. Each aid is a folder, either can vanish in the middle
of a save, and there's no third copy. The program, microphone direction and noise reduction have to
match in both ears. Volume, tone and the volume ceiling belong to one ear.

## Try it

    stet build -o tmp/twoears
    PATH=$PWD/tmp:$PATH
    cd "$(mktemp -d)" && mkdir left right

    twoears pair --left-ceiling 12 --right-ceiling 8
    twoears set --program conversation --microphone front
    mv right pocket
    twoears louder 5
    mv pocket right
    twoears status

The last command reunites the aids:

    While alone, the left aid's volume went to 11.
    The right aid follows it 5 steps up, but stops at its ceiling of 8.
    Saved change 3 (left volume from 6 to 11, right volume from 4 to 8).
    left:  conversation program, microphone front, noise reduction mild; volume 11 of 12, tone neutral
    right: conversation program, microphone front, noise reduction mild; volume 8 of 8, tone neutral

To cut a save off, have strace kill it at its last write. The right aid alone then can't tell what
happened, and runs its standalone program. Together, they finish the change.

    strace -o /dev/null -e inject=/^rename:signal=KILL:when=4 twoears set --program music
    twoears --left nowhere status
    twoears status

| Command | What it does |
|-|-|
| `pair` | Pairs two blank folders, or a blank one with an aid that has lost its partner |
| `status` | Shows what each aid runs |
| `set` | Changes any settings, all of them or none. `twoears set --help` lists them |
| `louder [N]`, `quieter [N]` | Moves the volume of each aid that's present, within its own range |
| `history` | Shows what each aid remembers |
| `watch` | Keeps running, reports changes, and reunites the aids whenever one returns |

Every command recovers first, and explains what it found unless you pass `-q`. `--left` and
`--right` name other folders, such as mount points. An aid that's alone can change its own volume and
tone, and nothing else.

The exit code is 0 if the work is done, 1 if it's refused or not saved, 2 for a wrong command line,
and 3 if an aid was lost before the outcome was known.

## How it works

Each folder holds one checksummed file, which is replaced by a synced rename under an flock. A save
stages the change on both aids, and then commits it on both. Recovery finishes a change that reached
both, and undoes any other. Solo adjustments are kept beside the agreed settings, and a merge is
saved like any other change. src/aid.stet, src/pair.stet and src/merge.stet have the rules, and
src/saver.stet makes the writes.

## What's proved

- If both aids can still be read and written at the end of recovery, they run the same paired
  settings, whatever their files held before.
- An aid with a readable file runs its standalone program exactly when it holds a staged change to
  the paired settings.
- A new pair is *in step*, and stays so if either write of a round of a save is lost, or an aid is
  adjusted alone. Two aids that are in step never run different paired programs, and one that runs a
  paired program alone has the one that recovery settles on.
- Recovery finishes a change that both aids have staged, even if it's cut off and run again.
- The volume chosen for an aid is never above its ceiling, nor above one that it has staged. A merge
  raises no ceiling, and makes an ear louder by no more than the steps that its partner recorded.
- Between aids that are in step, a merge keeps each solo volume and tone. Once it's saved, nothing
  is left to merge again.
- A run stops before its work if an aid that it can read is on the wrong side or from another pair.

## What's only tested

The proofs are about what the program decides. That it makes the writes in the right order, that
they're durable, that the exit code is true, that solo adjustments are recorded correctly, and
all that's printed are tested. So are the locks, the file format, the repair of a damaged file and
`watch`. The tests take either aid or both away before each file operation, simulate kills, power
cuts and disk errors, run commands side by side, and compare whole days with a plain model. Scripts
put the built program through real kills and kernel errors. Real unmounts and power cuts aren't
tried. A file's checksum, ranges and ceilings are checked each time it's read.
