# Notes

## Open questions
- **Does a volume change on one aid carry over to the other?** The spec speaks of merging solo
  adjustments under both ceilings, so here it does: steps of `louder` and `quieter` are passed on
  when the partner returns, unless the partner's volume was adjusted too. Then each keeps its own,
  since adding the two would count one wish twice.
- **Which solo adjustments are safe?** Here, the aid's own volume and tone. Paired settings and
  ceilings need both aids.
- **What are the settings?** The spec names only microphone direction and volume. The rest, and the
  volume scale of 0 to 20, are this program's choice.

## Rules that must always hold
1. When both aids are present, their paired settings agree after recovery.
2. An aid that can't tell whether a paired change committed runs its standalone program. So my two
   ears never run two different paired programs, wherever a save was cut off.
3. Neither ear is ever louder than its own ceiling, whatever is merged.
4. A change that I was told is saved stays saved, and one that I was told isn't saved never appears.
5. A reunion doesn't undo what I set on one aid alone, or count a step twice.
6. Somebody else's aid, or an aid on the wrong side, is never written to.
