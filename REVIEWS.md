# Reviews

## 2027-01-08, at 93a9ac1
One bug, which is about time. No plan that I checked broke a rule.

### Bug: a fortnight takes minutes when one `keep_apart` group cuts across the litters
**Input.** 240 puppies are away for one fortnight, and 110 hosts take three each. Each litter of six is
kept apart, and so are all the males, who are every other puppy. Save this as school.py:

```python
import json, sys
hosts, first_male = map(int, sys.argv[1:])
names = [f"P{i}" for i in range(240)]
july = [{"first_night": "2027-07-01", "last_night": "2027-07-14"}]
print(json.dumps({
    "puppies": [{"name": n, "born": "2026-10-01", "away": july} for n in names],
    "hosts": [{"name": f"H{i}", "limit": 3, "hours_alone": 2, "free": july} for i in range(hosts)],
    "keep_apart": [names[i:i + 6] for i in range(0, 240, 6)] + [names[first_male::2]],
}))
```

    python3 school.py 110 1 > roster.json && time tmp/main roster.json

**The right answer** is 140 uncovered nights, since 120 males have only 110 homes, and it should come in
seconds. `school.py 110 0` is the same school with its puppies listed in another order, and gets that
answer in 3 s. README.md warns that the search can give up, but not that it can be slow, and its
longest time is a minute, for a year of 1,200 puppies.

**The program** printed nothing for 335 s. It then gave a plan with 140 uncovered nights, and said
"Another plan might cover more nights". With 118 hosts, the two orders take 106 s and 1 s.

It doesn't need so regular a school. Of 25 random fortnights for 120 puppies and 56 hosts, with litters,
males and mixed households, the search gave up on two, after 38 s and 69 s.

### Gaps for the owner to decide
README.md or NOTES.md names each of these, so they aren't counted as bugs.
1. **A puppy that can't live with dogs is sent to live with one.** Chen raises Alfie, who is at home,
   and has no `lives_with`. Bess has `"cannot_live_with":["dogs"]`. She gets all seven nights with Chen,
   with no warning, though Patel is free and has no dog. If Alfie is a guest instead and Chen's limit is
   2, they share too. Should a host's own puppy, or another guest, count as `dogs`?
2. **Saving a handover can cost a puppy its whole stay.** Chen has the only bed. Alfie is away from 6 to
   9 July, and Bess from 6 to 12 July. The old method covers all of Alfie's nights, and the whole-stay
   plan covers none. Both leave four nights uncovered in total, which is the rule that the owner settled.
3. **`--agreed f --stays > f` loses the agreed stays.** The shell empties the file, and the program exits
   with 1. Should it have an option that saves the file itself?
4. **Fully booked schools get needless handovers.** Eight schools of 120 puppies and 40 hosts, each built
   from a plan with no handovers, got between 1 and 8.
5. **Large schools that are short of beds take over a minute.** A year for 1,200 puppies took 76 s with
   150 hosts, where README.md says up to a minute, and 82 s with 300 hosts who raise them all.

### What else I tried
- 3,000 random small rosters with raisers, young puppies and groups, half with agreed stays, against my
  own exhaustive model. Both plans obeyed the rules, and the totals, reasons and stays still to agree
  matched. The cover was always the fullest. There were 2,991 handovers, where the fewest was 2,988.
  Saving 600 of these plans and replanning left nothing to agree.
- About 40 larger schools, of up to 1,200 puppies, with raisers, kennels, crossing groups or a mistyped
  year. Every printed plan obeyed the rules.
- 93 one-night rosters on which the search gave up. Reordering them never found a fuller cover.
- Wrong `raised_by` values, odd names, the years 1 and 9999, bad dates, the largest `limit` and empty lists.
- An agreed file that was empty or cut short, the wrong file in each place, links, a full disk, and
  piping `--stays` into `--agreed /dev/stdin`.

## 2027-01-08, at 005c7bd
A second review of the same code, which looked where the first didn't. One more bug, which is also about
time, and only matters to a very large school. I found no wrong answer and no panic.

### Bug: replanning around half of a saved plan takes minutes, when all or none of it takes seconds
**Input.** 1,200 puppies are away for one fortnight, and 590 hosts take three each. The males are kept
apart. That's the only group, so this isn't the bug above, and the search doesn't give up. The plan is
saved, and its second half is deleted, as if only half of the families had said yes. Save this as males.py:

```python
import json, sys
puppies, hosts = map(int, sys.argv[1:])
names = [f"P{i}" for i in range(puppies)]
july = [{"first_night": "2027-07-01", "last_night": "2027-07-14"}]
print(json.dumps({
    "puppies": [{"name": n, "born": "2026-10-01", "away": july} for n in names],
    "hosts": [{"name": f"H{i}", "limit": 3, "hours_alone": 2, "free": july} for i in range(hosts)],
    "keep_apart": [names[::2]],
}))
```

    python3 males.py 1200 590 > roster.json
    tmp/main roster.json --stays > all.json
    python3 -c 'import json; s = json.load(open("all.json")); print(json.dumps(s[:len(s) // 2]))' > half.json
    time tmp/main roster.json --agreed half.json

**The right answer** is 140 uncovered nights and no handovers, as in the saved plan, and it should come
in seconds. The roster hasn't changed, and half of the work is done. README.md tells users to delete
entries, and its longest time for 1,200 puppies is a minute.

**The program** gave that answer after 241 s. Smaller schools suffer much less:

| Puppies | Hosts | Nothing agreed | All agreed | Half agreed |
|-|-|-|-|-|
| 240 | 110 | 0.6 s | 0.1 s | 0.6 s |
| 600 | 290 | 2.8 s | 0.3 s | 11 s |
| 800 | 390 | 4.7 s | 0.5 s | 32 s |
| 1,200 | 590 | 9.3 s | 1.2 s | 241 s |

With litters of six instead of the males, and 500 hosts who take two, half a plan costs no more than none.

### Gaps for the owner to decide
These follow on from the five above.

6. **A second `--agreed` silently replaces the first.** Say that one.json has Alfie with Baker from 3 to
   6 July, and two.json has Cleo with Chen from 8 to 16 July. Then
   `tmp/main examples/july.json --agreed one.json --agreed two.json` sends Alfie to Patel, prints `None`
   under AGREED BUT NOT KEPT, and exits with 0. The first file needn't even exist. Many commands let the
   last option win, so I don't count it as a bug, but here it drops promises. Should it be refused?
7. **Needless handovers can be dozens, where README.md says "several".** This is gap 4, but larger. Each
   school was built from a plan with no handovers, for hosts who take two and are free for three to seven
   weeks. With every bed booked, eight schools of 30 hosts and about 270 puppies got 22 to 43 handovers, and
   eight of 10 hosts got 1 to 9. With a tenth of the bookings removed, none got more than 5.
8. **Long absences are slow in much smaller schools than gap 5's.** With 20 weeks away each, and hosts
   who take one and have four short holidays, 120 puppies and 130 hosts took 42 s, and 240 and 260 took
   over two minutes. In the tests' school of 1,200 puppies and 600 hosts, having 30 away for a year
   raised the time from 1 s to 56 s. Does the school board puppies for that long?

### What else I tried
Up to four runs shared the machine's four cores, so all of these times are rough.
- The ticket's "same answers as today, as fast", against a build of 794b20d. On 67 rosters without
  `raised_by`, of up to 3,000 puppies, the reports were the same, with and without agreed stays. On the
  seven largest, the times were within about a tenth.
- About 500 schools built from a plan that covers every night, with crossing groups, puppies who must be
  alone, or the sexes kept apart in pairs. Every night was covered. In 288 more, with extra puppies added,
  the search often gave up, but never covered less than the plan that I knew of.
- 200 schools with the sexes kept apart, whose fullest cover I worked out separately. All got it.
- Boarding every weekend, `free` given a night at a time, ten years of old entries, Christmas, and one
  group of every puppy. Only Christmas for 1,200 puppies took over a minute, which is gap 5.
- Repeated JSON fields, two lists in one file, nulls, fractions, UTF-16 and Latin-1, which are all refused.
  A byte-order mark and Windows line ends are accepted.
- Saving and replanning with names that have quotes, newlines, NULs, right-to-left text or the report's
  own words. Nothing was lost.
- Options in any order, a link to the program, an empty environment, a stray boarding.py, a missing
  main.foreign, 20 runs at once, a roster replaced during a run, and killing a run.
