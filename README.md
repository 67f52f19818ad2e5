# Holiday Cover for Puppies

When the volunteers who raise guide dog puppies go away, the school has to board those puppies with other
families, called hosts. This program reads a roster of puppies and hosts, and plans who stays where. It
covers as many nights as it can, and then moves puppies between homes as little as it can.

The school's old method found a bed for one night at a time. The program prints that method's plan too,
so that you can compare the two.

## Making a plan
Build the program once, with `stet build`. That needs Stet, Python 3.11 or later and a C compiler. It
makes tmp/main and the folder tmp/main.foreign, which have to be kept side by side.

Then give it a roster. This one has four puppies and four hosts:

```sh
tmp/main examples/july.json
```

```text
NIGHT BY NIGHT (the old method)
Puppy  First night  Last night  Nights  Host       Handover
Alfie  2027-07-03   2027-07-06       4  Baker
Alfie  2027-07-07   2027-07-12       6  Okafor     from Baker
Bess   2027-07-05   2027-07-14      10  Chen
Cleo   2027-07-08   2027-07-14       7  UNCOVERED
Cleo   2027-07-15   2027-07-16       2  Chen       from UNCOVERED
Digby  2027-07-15   2027-07-20       6  Okafor
Digby  2027-07-21   2027-07-22       2  UNCOVERED  from Okafor

WHOLE STAYS
Puppy  First night  Last night  Nights  Host       Handover
Alfie  2027-07-03   2027-07-12      10  Patel
Bess   2027-07-05   2027-07-14      10  Okafor
Cleo   2027-07-08   2027-07-16       9  Chen
Digby  2027-07-15   2027-07-20       6  Okafor
Digby  2027-07-21   2027-07-22       2  UNCOVERED  from Okafor

TOTALS          Nights away  Stays  Handovers  Uncovered nights
Night by night           37      5          3                 9
Whole stays              37      4          1                 2

No plan can cover more nights with these hosts.
```

The plan to use is the one under WHOLE STAYS. A night marked UNCOVERED has no host, so you need to find
one. A handover is a change of place while a puppy is away, even into or out of an uncovered stretch.

If any night is uncovered, the last line says whether a different plan could help. Here none could, so
Digby needs another host for 21 and 22 July.

## Writing the roster
The roster is a JSON file, and the easiest way to start one is to copy
[examples/july.json](examples/july.json). It has a list of `puppies` and a list of `hosts`.

| A puppy's field | What it says |
|-|-|
| `name` | The puppy's name. |
| `born` | Its date of birth, such as `2026-09-14`. |
| `away` | The dates when it needs a host. Each entry may last for at most ten years. |
| `cannot_live_with` (optional) | Any of `cats`, `dogs`, `small_pets` and `small_children`. |
| `needs_fenced_garden` (optional) | `true` if it needs one. |
| `raised_by` (optional) | The host that it normally lives with, if its raiser is also a host. |

| A host's field | What it says |
|-|-|
| `name` | The host's name. |
| `limit` | The most guests that they take on one night. |
| `free` | The dates when they can take guests. |
| `hours_alone` | The longest that they would leave a puppy alone. |
| `lives_with` (optional) | Any of `cats`, `dogs`, `small_pets` and `small_children`. |
| `has_fenced_garden` (optional) | `true` if they have one. |

Each entry in `away` or `free` has a `first_night` and a `last_night`, and includes both.

A host suits a puppy if they live with nothing that it can't live with, have a fenced garden if it needs
one, and leave it alone for at most 4 hours. That's 2 hours if it's under 26 weeks old when its absence
begins.

### Puppies that must be kept apart
The roster may also have `keep_apart`, which lists groups of puppies, as in `[["Alfie", "Bess"]]`. No two
in a group ever share a home.

A puppy that can't live with `dogs` is kept apart from every other puppy. It gets a home to itself, even
if that leaves nights uncovered.

### Hosts who are raisers too
If a puppy lives with one of the hosts whenever it isn't away, name that host in `raised_by`, spelled
just as in `hosts`. Any other name is a mistake. Here Chen raises Alfie:

    {"name":"Alfie","born":"2026-10-01","raised_by":"Chen",
     "away":[{"first_night":"2027-07-03","last_night":"2027-07-09"}]}

- Chen isn't free while Alfie is away, so you needn't leave a gap in Chen's `free` dates. Chen can still
  take a guest on 2 July and on 10 July, if `free` has those nights.
- Alfie doesn't count toward Chen's `limit`, and his nights at home aren't listed or counted.
- Chen never gets a guest that must be kept apart from Alfie. So Chen gets no puppy that can't live with
  dogs, and if Alfie can't, Chen gets no guests at all.
- It's a mistake for one host to raise two puppies that must be kept apart, whatever their dates.

## Saving a plan and replanning
A small change to the roster can move many puppies. So once families have agreed to a plan, save it.
`--stays` prints the plan's stays in a form that the program can read back:

```sh
tmp/main examples/july.json --stays > agreed.json
```

Now suppose that Patel rings to say that they aren't free until 6 July. You would edit your roster, and
[examples/july_changed.json](examples/july_changed.json) has that edit. Replan with the saved stays:

```sh
tmp/main examples/july_changed.json --agreed agreed.json
```

Both plans keep every agreed night that still stands, and the report has two more tables, which say whom
to ring:

```text
AGREED BUT NOT KEPT
Puppy  First night  Last night  Nights  Host   Reason
Alfie  2027-07-03   2027-07-05       3  Patel  host not free

STILL TO AGREE
Host   Puppy  First night  Last night  Nights
Baker  Alfie  2027-07-03   2027-07-05       3
```

Once Baker has agreed, save again. Write to a new file first, since `> agreed.json` would empty the old
one before it's read. Always read the report before you do this, because `--stays` doesn't say what
wasn't kept.

```sh
tmp/main examples/july_changed.json --agreed agreed.json --stays > new.json && mv new.json agreed.json
```

### Editing the agreed stays
`--agreed` can only be given once, so keep all the agreed stays in one list. You can write or edit it by
hand. Each entry looks like this:

    {"puppy":"Alfie","host":"Patel","first_night":"2027-07-03","last_night":"2027-07-12"}

Names match the roster's if they read the same, whatever their case or spacing. An entry may last for at
most ten years, and no two may give one puppy the same night.

Entries are judged in the file's order, night by night. A night stands unless one of these reasons
applies, and the report gives the first that does.

| Reason | What it means |
|-|-|
| `no such puppy` | The puppy isn't in the roster. |
| `not away` | The puppy is at home that night. |
| `no such host` | The host isn't in the roster. |
| `not suitable` | The host doesn't suit the puppy. |
| `host not free` | The night isn't in the host's `free` dates, or a puppy that they raise is away. |
| `host full` | The host has no bed left, counting the nights that stand from earlier entries. |
| `kept apart` | The puppy must be kept apart from the host's own, or from an earlier entry's guest. |

A night that stands is kept even where that costs cover or handovers, so delete an entry to let it move.

## If something goes wrong
The program says what's wrong, and ends with one of these exit codes.

| Code | What it means |
|-|-|
| 0 | The plan was printed, even if it has uncovered nights. |
| 1 | The roster or the agreed stays have a mistake. |
| 2 | The command line is wrong, a file can't be read, or main.foreign is missing. |
| 3 | The old method's plan broke a rule, or the output couldn't be written. |
| 101 | The program has a bug, such as any other fault in the old method's code. |

## Limits
**Some handovers may be needless.** Small schools get close to the fewest possible, but a school with no
beds to spare can get dozens where none are needed. Fully booked schools of about 270 puppies got up to 43.

**Uncovered nights are counted in total.** When beds run short, one puppy may go without for its whole
absence, even if the old method found it a bed.

**The search for cover can give up.** That can happen if `keep_apart` groups overlap or some puppies can't
live with dogs, even with only 15 puppies. The plan still obeys every rule, and the report's last line
says that another might cover more nights.

**Planning is slow if beds are scarce, or if puppies are away for months.** These times have been
measured, and your school may take longer.

| School | Time |
|-|-|
| A year of short absences for 1,200 puppies, with 600 hosts | A second or two |
| The same, if those hosts raise all of the puppies | About 13 seconds |
| A year of short absences for 1,200 puppies, with only 150 hosts | 60 to 75 seconds |
| A fortnight when 240 puppies are all away, with litters and males kept apart | A few seconds |
| A fortnight for 1,200 with males kept apart, whatever part of the plan was agreed | About 10 seconds |
| A fortnight for 1,200 that's short of homes for those that can't live with dogs | About 30 seconds |
| 120 puppies that are each away for 20 weeks | Up to 98 seconds |
| 240 puppies that are each away for 20 weeks | Up to seven minutes |

## What's proved, and what's only tested
What's proved holds for every roster. What's tested has only been tried on examples.

A plan is *valid* if it obeys these rules:
- Each night away has exactly one host or is flagged as uncovered.
- No home has more guests than its limit.
- No guest shares a home with a puppy that it must be kept apart from, even the host's own.
- Each host suits their guest, and is free that night. So no puppy goes to a host whose own puppy is away.
- Every agreed night that still stands is spent with its agreed host.

The school's old Python code decides which hosts suit a puppy, and the proofs take its word. They begin
once the files have been read, and end before anything is printed.

**Proved**
- The whole-stay plan is always valid.
- It never has more uncovered nights in total than the old method's plan. It only has more handovers if it
  covers more nights.
- When the search finds that no plan can cover more nights, no valid plan does.
- Planning uses exactly the roster's nights away, limits and puppies to keep apart. A host is free on just
  those nights in `free` when no puppy that they raise is away.
- A roster is refused if one host raises two puppies that must be kept apart. So in a valid plan, a puppy
  that can't live with dogs never spends a night with another, at home or away.
- An agreed night stands unless keeping it would break a rule, given the others that stand. If it doesn't
  stand, it gets one reason. No night stands that wasn't agreed.
- Grouping nights by host, or agreed nights by reason, never loses, adds, repeats or mislabels a night.
  The stays have just the handovers that the totals count.
- An `away` entry or an agreed entry of over ten years is refused. So are two agreed entries that give
  one puppy the same night.
- The whole-stay search never crashes, unless memory runs out or a total passes 2^63. It isn't proved to
  end, or to be quick.

**Checked on every run**
- Both plans are checked to be valid before either is printed. That check is proved to accept exactly the
  valid plans.
- The old code has to say which hosts suit every absence, and may name only hosts in the roster.

**Only tested**
- The old Python code is only tested. That includes which hosts it finds suitable, and that its own plans
  are valid.
- So are reading the command line and both files, refusing their other mistakes, accepting good ones, and
  the wording of every error.
- So is turning the plans into text. A script checks the rules on what's printed for three large schools.
- So are matching agreed names to the roster's, choosing the reason why a night doesn't stand, the two
  tables about agreed stays, and what `--stays` prints. The tables are compared night by night with a
  slow, simple version of the rules. A script also has a tenth of the hosts drop out of two saved plans,
  and checks that no other agreed night moves.
- That the search does find the fullest cover is only tested, since one that always gave up would meet the
  proof. It's compared with trying every plan for small schools, with and without agreed stays, raisers
  and `dogs`. With none of those, it's also compared with a separate calculation for up to 60 puppies.
- That handovers are few is only tested. Over 100 small schools, their total is within 1% of the fewest
  possible, with or without agreed stays.
- Speed is only tested. Scripts time fortnights for 240 puppies, and replanning for up to 1,200.

## For programmers
The old method, in legacy/boarding.py, keeps a puppy in last night's bed if it can, and otherwise takes
the first on the list. The new one, in src/planner.stet, has three steps:
1. Each absence takes the path through hosts' free dates that has the fewest handovers (src/path.stet).
2. On each night with a gap, puppies are rearranged to cover as many as possible (src/coverage.stet).
3. A puppy with a poor path takes a better one, and those that it pushes out are replanned in turn. The
   change is undone if the plan as a whole got worse (src/replan.stet).

Both methods first place the agreed nights that stand, which src/standing.stet finds, and never move them.

src/rules.stet defines a valid plan, and [NOTES.md](NOTES.md) has the rules that every change must keep.
`stet prove --thorough` proves the claims, which are written beside the code. `stet test --thorough
--scripts` runs the tests. Each module's are beside it, the whole command's are in src/main.tests and
src/end_to_end/, and the scripts in test/ run the built program.
