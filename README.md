# Holiday Cover for Puppies

Finds temporary homes for guide dog puppies while their raisers are away. It covers as many nights
as it can, and then keeps handovers few. It prints its plan after the one from the school's old
Python module, which still decides which households are suitable.

Building needs Python 3.11 or later and a C compiler. Keep tmp/main.foreign beside the program.

    stet build
    tmp/main examples/july.json

```text
NIGHT BY NIGHT (the old method)
Puppy  First night  Last night  Nights  Host       Handover
Alfie  2027-07-03   2027-07-06       4  Baker
Alfie  2027-07-07   2027-07-12       6  Okafor     from Baker
Bess   2027-07-05   2027-07-14      10  Chen
Cleo   2027-07-08   2027-07-14       7  UNCOVERED
Cleo   2027-07-15   2027-07-16       2  Chen       from UNCOVERED
Digby  2027-07-15   2027-07-20       6  Okafor
Digby  2027-07-21   2027-07-22       2  UNCOVERED  from Okafor

WHOLE STAYS
Puppy  First night  Last night  Nights  Host       Handover
Alfie  2027-07-03   2027-07-12      10  Patel
Bess   2027-07-05   2027-07-14      10  Okafor
Cleo   2027-07-08   2027-07-16       9  Chen
Digby  2027-07-15   2027-07-20       6  Okafor
Digby  2027-07-21   2027-07-22       2  UNCOVERED  from Okafor

TOTALS          Nights away  Stays  Handovers  Uncovered nights
Night by night           37      5          3                 9
Whole stays              37      4          1                 2

No plan can cover more nights with these hosts.
```

A handover is a change of place during an absence, even into or out of an uncovered stretch.

It exits with 0 if it printed the plans, even with uncovered nights, 1 for a mistake in the roster or
the agreed stays, 2 for a wrong command line, an unreadable file or a missing main.foreign, and 3 if the
old module's plan broke a rule or the output was lost. Any other fault in the Python is a panic, which
exits with 101.

## Keeping what families have agreed
A small change to the roster can move many puppies, so save the plan once families have been told.

1. **Save.** `--stays` prints the whole-stay plan's stays as a JSON list, instead of the report.

       cp examples/july.json roster.json
       tmp/main roster.json --stays > agreed.json

2. **Change the roster.** Say that Patel's `free` dates now begin on 2027-07-06.
3. **Replan.** Both plans keep every agreed night that still stands, and two more tables say whom to ring.

       tmp/main roster.json --agreed agreed.json

4. **Save again,** once they've agreed. Use a new file, since `> agreed.json` would empty the old one
   before it's read. Only the report says what wasn't kept, so don't skip step 3.

       tmp/main roster.json --agreed agreed.json --stays > new.json && mv new.json agreed.json

The tables in step 3 are:

```text
AGREED BUT NOT KEPT
Puppy  First night  Last night  Nights  Host   Reason
Alfie  2027-07-03   2027-07-05       3  Patel  host not free

STILL TO AGREE
Host   Puppy  First night  Last night  Nights
Baker  Alfie  2027-07-03   2027-07-05       3
```

`--agreed` can only be given once, so keep all the agreed stays in one list. You can also write or edit
it by hand. Each entry looks like this:

    {"puppy":"Alfie","host":"Patel","first_night":"2027-07-03","last_night":"2027-07-12"}

Names match the roster's if they read the same, whatever their case or spacing. An entry may last for at
most ten years, and no two may give one puppy the same night.

Entries are judged in the file's order, night by night. A night stands unless one of these reasons
applies, and the first is given: `no such puppy`, `not away`, `no such host`, `not suitable`,
`host not free`, `host full` or `kept apart`. The last two count earlier entries' standing nights. A
standing night is kept even where that costs cover or handovers, so delete an entry to let it move.

## The roster
It's a JSON file like [examples/july.json](examples/july.json). Fields in brackets are optional.

| List | Each entry has |
|-|-|
| `puppies` | `name`, `born`, `away`, [`cannot_live_with`], [`needs_fenced_garden`], [`raised_by`] |
| `hosts` | `name`, `limit` (guests per night), `free`, `hours_alone` (the longest a puppy is left), [`lives_with`], [`has_fenced_garden`] |
| [`keep_apart`] | a list of puppies' names, no two of which may share a home |

`away` and `free` are lists of `first_night` and `last_night`, both included. `cannot_live_with` and
`lives_with` list any of `cats`, `dogs`, `small_pets` and `small_children`. An `away` entry may last
for at most ten years.

A household suits a puppy if it has nothing that the puppy can't live with, has a fenced garden if one
is needed, and leaves it alone for at most 4 hours, or 2 if it's under 26 weeks old when the absence
begins.

A puppy that can't live with `dogs` is also kept apart from every other puppy, as if each pair were a
`keep_apart` group. It gets a home to itself, even if that leaves nights uncovered.

### Hosts who are raisers too
If a puppy lives with one of the hosts whenever it isn't away, name that host in `raised_by`, spelled
just as in `hosts`. Any other name is a mistake.

    {"name":"Alfie","born":"2026-10-01","raised_by":"Chen",
     "away":[{"first_night":"2027-07-03","last_night":"2027-07-09"}]}

- A host isn't free while any puppy that they raise is away, so their `free` dates need no gap. Chen can
  still take a guest on 2 July and on 10 July, if `free` has those nights. An agreed night in between
  has the reason `host not free`.
- `limit` counts only guests. Nights at home aren't listed or counted.
- `keep_apart` holds at home too, so Chen never gets a puppy that's in a group with Alfie. Such an agreed
  night has the reason `kept apart`.
- So does `dogs`. Chen never gets a puppy that can't live with dogs, and if Alfie can't, Chen gets no
  guests at all.
- It's a mistake for one host to raise two puppies that must be kept apart, whatever their dates.

## How it plans
The old method (legacy/boarding.py) keeps a puppy in last night's bed if it can, and otherwise takes
the first on the list. The new one (src/planner.stet) has three steps:
1. Each absence takes the path through hosts' free dates that has the fewest handovers (src/path.stet).
2. On each night with a gap, puppies are rearranged to cover as many as possible (src/coverage.stet).
3. A puppy with a poor path takes a better one, and those that it pushes out are replanned in turn. The
   change is undone if the plan as a whole got worse (src/replan.stet).

Both methods place the standing nights first (src/standing.stet finds them), and never move them.

A year for 1,200 puppies takes a second or two with 600 hosts, and up to a minute with only 150.
Raisers' holidays make beds scarcer, so it takes about five times as long if those 600 raise them all.
A fortnight when 240 puppies are all away takes a few seconds, even with a group that cuts across the
litters. For 1,200 with their males kept apart it takes about ten, whatever part of the plan was agreed.

## What's proved, checked and tested
A valid plan obeys these rules (src/rules.stet):
- Each night away has exactly one host or is flagged as uncovered.
- No home has more guests than its limit.
- No guest shares a home with a puppy that it must be kept apart from, even the host's own. That
  means one in the same `keep_apart` group, or any other if either can't live with dogs.
- Each host is suitable, and free that night. So no puppy is sent to a host whose own puppy is away.
- Every agreed night that still stands is spent with its agreed host.

The proofs take the old module's word on who is suitable. They begin once the files have been read, and
end before anything is printed.

**Proved**
- The whole-stay plan is always valid (src/planner.stet).
- It never has more uncovered nights in total than the old method's, though one puppy may have more.
  It only has more handovers if it covers more nights.
- When the search finds that no plan can cover more nights, no valid plan does (src/most_nights.stet).
- The nights away, limits and pairs to keep apart used in planning are exactly the roster's. A host is
  free on just those nights in `free` when no puppy that they raise is away (src/problem.stet).
- A roster is refused if one host raises two puppies that must be kept apart (src/roster.stet). So in a
  valid plan, a puppy that can't live with dogs never spends a night with another, at home or away
  (src/rules.stet). The error's words, and that other raisers are accepted, are only tested.
- An agreed night stands unless keeping it would break a rule, given the others that stand. Then it gets
  one reason. No night stands that wasn't agreed (src/standing.stet). Matching names, and which reason
  is given, are only tested.
- Grouping nights by host, or agreed nights by reason, never loses, adds, repeats or mislabels a night.
  The stays have just the handovers that the totals count (src/plan.stet, src/nights.stet).
- An `away` entry or an agreed entry of over ten years is refused. So are two agreed entries that give
  one puppy the same night (src/roster.stet, src/agreed.stet).
- The whole-stay search never panics, unless a total passes 2^63 or memory runs out. It isn't proved to
  end, or to be quick.

**Checked on every run**
- Both plans are valid, before either is printed. The check is proved to accept exactly the valid
  plans. That the old method makes valid plans is only tested.
- The suitability check answers for every absence, and names only hosts in the roster.

**Only tested**
- The Python, including who is suitable, and reading the command line and both files, and refusing their
  other mistakes.
- Turning stays, totals and the last line into text. A script checks the rules, with each puppy's age,
  on what's printed for three large schools. In one, hosts raise a third of the puppies.
- The two tables about agreed stays, and what `--stays` prints. The tables are compared night by night
  with a slow model, on random agreements. A script saves two schools' plans, has a tenth of their hosts
  drop out, and checks that no other agreed night moves.
- That the search does find the fullest cover, since one that always gave up would meet the proof. What
  the command prints is compared with an exhaustive search of small rosters, which have litters and
  young puppies, with and without agreed stays, `raised_by` and `dogs`. With none of those, it's also
  compared with a maximum flow for up to six litters of ten. If `keep_apart` groups overlap, or some
  puppies can't live with dogs, the search can give up, even on 15 puppies, and the report says so.
- Speed. Scripts time fortnights for 240 puppies with overlapping groups, and replanning for up to 1,200.
- That handovers are few. They aren't always the fewest possible, but over 100 small schools their total
  is within 1% of that, with or without agreed stays. A large school with no beds to spare can get
  several where none are needed.
