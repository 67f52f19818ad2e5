# Reviews

## 2027-01-08, at 93a9ac1
One bug, which is about time. No plan that I checked broke a rule.

### Bug: a fortnight takes minutes when one `keep_apart` group cuts across the litters
**Input.** 240 puppies are away for one fortnight, and 110 hosts take three each. Each litter of six is
kept apart, and so are all the males, who are every other puppy. Save this as school.py:

```python
import json, sys
hosts, first_male = map(int, sys.argv[1:])
names = [f"P{i}" for i in range(240)]
july = [{"first_night": "2027-07-01", "last_night": "2027-07-14"}]
print(json.dumps({
    "puppies": [{"name": n, "born": "2026-10-01", "away": july} for n in names],
    "hosts": [{"name": f"H{i}", "limit": 3, "hours_alone": 2, "free": july} for i in range(hosts)],
    "keep_apart": [names[i:i + 6] for i in range(0, 240, 6)] + [names[first_male::2]],
}))
```

    python3 school.py 110 1 > roster.json && time tmp/main roster.json

**The right answer** is 140 uncovered nights, since 120 males have only 110 homes, and it should come in
seconds. `school.py 110 0` is the same school with its puppies listed in another order, and gets that
answer in 3 s. README.md warns that the search can give up, but not that it can be slow, and its
longest time is a minute, for a year of 1,200 puppies.

**The program** printed nothing for 335 s. It then gave a plan with 140 uncovered nights, and said
"Another plan might cover more nights". With 118 hosts, the two orders take 106 s and 1 s.

It doesn't need so regular a school. Of 25 random fortnights for 120 puppies and 56 hosts, with litters,
males and mixed households, the search gave up on two, after 38 s and 69 s.

### Gaps for the owner to decide
README.md or NOTES.md names each of these, so they aren't counted as bugs.
1. **A puppy that can't live with dogs is sent to live with one.** Chen raises Alfie, who is at home,
   and has no `lives_with`. Bess has `"cannot_live_with":["dogs"]`. She gets all seven nights with Chen,
   with no warning, though Patel is free and has no dog. If Alfie is a guest instead and Chen's limit is
   2, they share too. Should a host's own puppy, or another guest, count as `dogs`?
2. **Saving a handover can cost a puppy its whole stay.** Chen has the only bed. Alfie is away from 6 to
   9 July, and Bess from 6 to 12 July. The old method covers all of Alfie's nights, and the whole-stay
   plan covers none. Both leave four nights uncovered in total, which is the rule that the owner settled.
3. **`--agreed f --stays > f` loses the agreed stays.** The shell empties the file, and the program exits
   with 1. Should it have an option that saves the file itself?
4. **Fully booked schools get needless handovers.** Eight schools of 120 puppies and 40 hosts, each built
   from a plan with no handovers, got between 1 and 8.
5. **Large schools that are short of beds take over a minute.** A year for 1,200 puppies took 76 s with
   150 hosts, where README.md says up to a minute, and 82 s with 300 hosts who raise them all.

### What else I tried
- 3,000 random small rosters with raisers, young puppies and groups, half with agreed stays, against my
  own exhaustive model. Both plans obeyed the rules, and the totals, reasons and stays still to agree
  matched. The cover was always the fullest. There were 2,991 handovers, where the fewest was 2,988.
  Saving 600 of these plans and replanning left nothing to agree.
- About 40 larger schools, of up to 1,200 puppies, with raisers, kennels, crossing groups or a mistyped
  year. Every printed plan obeyed the rules.
- 93 one-night rosters on which the search gave up. Reordering them never found a fuller cover.
- Wrong `raised_by` values, odd names, the years 1 and 9999, bad dates, the largest `limit` and empty lists.
- An agreed file that was empty or cut short, the wrong file in each place, links, a full disk, and
  piping `--stays` into `--agreed /dev/stdin`.
