# Notes

## Open questions about the spec
None.

## Rules that must always hold
These hold whatever was agreed, and 1 to 5 hold in both plans.

1. Each night that a puppy is away, it has exactly one host or is flagged as uncovered.
2. No home has more guests on a night than its limit, which may be 0. A host's own puppy isn't a guest.
3. Puppies that must be kept apart never spend a night in the same home, even if one of them lives there.
   So no roster is accepted in which two of them have one raiser, whatever their dates. Two must be kept
   apart if they're in one `keep_apart` group, or if either can't live with `dogs`.
4. A puppy only stays with a household that passed the old suitability check, and is free that night. A
   host is free on just those of their `free` nights when no puppy that they raise is away.
5. Every standing night is spent with its agreed host, even where that costs cover or handovers.
6. Fewer handovers are never bought with more uncovered nights. The whole-stay plan never has more
   uncovered nights in total than the old method's, and only has more handovers if it covers more nights.
7. The report only says that no plan can cover more nights if no plan that obeys rules 1 to 5 does.
8. The report lists every agreed night that doesn't stand exactly once, with the first reason that applies.

## Other rules
- The raiser's own drop-off and pick-up aren't handovers.
- Ten years is 3,653 nights, for an `away` entry or an agreed one. A host's `free` dates have no limit.
- A puppy's `away` entries that overlap, or have no night at home between them, are one absence.
- Keeping apart is judged by nights, so one puppy may arrive on the day that the other leaves.
- Two puppies, or two hosts, can't have names that differ only in case, spacing, invisible characters
  or how an accent was typed. A control character counts as a space, and a name has to show something.
- A host can't be named UNCOVERED, in any case, since its stays would read as uncovered nights.
- A `keep_apart` group needs two or more puppies, each spelled just as it is in `puppies`.
- A roster is refused if it has an unknown field, a puppy that's away before its birth, or the year 0.
- If several pairs that must be kept apart each have one raiser, the error names the first in the roster, and
  only once the roster has no other mistake.
- A repeated `--stays` is accepted. A repeated `--agreed` is refused even if it names the same file.
- A `raised_by` of null is the same as none, but a blank one is a mistake.
- A host's own puppy doesn't count as `dogs` in `lives_with`, so it never makes that host `not suitable`.
- The same roster and agreed stays always get the same plan.
- Two agreed entries are for one puppy if its names read the same, even if it isn't in the roster. If
  they share a night, the error spells the name as the later one does.
- An agreed entry in the year 0, or with the host UNCOVERED, isn't a mistake. Its nights just don't stand.
- If both files are at fault, only the roster's fault is reported.
- `--stays` spells names as the roster does, and joins agreed and new nights with one host into one stay.
- Absences are printed in order of their first nights, and then in the roster's order.
