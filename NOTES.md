# Notes

## Open questions about the spec
- **The old Python module wasn't supplied.** The spec says that it's "built first", so it's written
  here, as legacy/boarding.py. Its suitability rules are our guess at a school's, and need confirming.
- **Whose uncovered nights mustn't grow?** We take the total over all puppies. When beds run short,
  the puppy that goes without may not be the one that the old method left out. With one bed,
  Alfie away for nights 1 to 3 and Bess for 1 to 7, Bess gets all seven and Alfie none, to save a
  handover. The old method covers Alfie. Sharing out the gaps would cost handovers.
- **What is a handover?** We count each change of place during an absence. An uncovered stretch is a
  place too, since someone will have to take the puppy, so a gap never hides a handover. The raiser's
  own drop-off and pick-up are the same in every plan, and aren't counted.
- **How long may a holiday be?** We refuse an `away` entry of over ten years (3,653 nights), since a
  mistyped year would otherwise take minutes or hours to plan. A real limit, such as three months,
  would catch more such slips. A host's `free` dates have no limit.

## Rules that must always hold
1. Each night that a puppy is away, it has exactly one host or is flagged as uncovered.
2. No home has more puppies on a night than its limit.
3. Puppies that must be kept apart never spend a night in the same home.
4. A puppy only stays with a household that passed the old suitability check, and is free that night.
5. Fewer handovers are never bought with more uncovered nights. The whole-stay plan never has more
   uncovered nights than the old method's, and only has more handovers if it covers more nights.
6. The report only says that no plan can cover more nights if no plan that obeys rules 1 to 4 does.

## Other rules
- A puppy's `away` entries that overlap, or have no night at home between them, are one absence.
- Keeping apart is judged by nights, so one puppy may arrive on the day that the other leaves.
- Two puppies, or two hosts, can't have names that differ only in case, spacing, invisible characters
  or how an accent was typed. A control character counts as a space, and a name has to show something.
- A host can't be named UNCOVERED, in any case, since its stays would read as uncovered nights.
- A `keep_apart` group needs two or more puppies, each spelled just as it is in `puppies`.
- A roster is refused if it has an unknown field, a puppy that's away before its birth, or the year 0.
- A host whose limit is 0 gets no puppies.
- The same roster always gets the same plan, but a small change to it may move many puppies.
- Absences are printed in order of their first nights, and then in the roster's order.
