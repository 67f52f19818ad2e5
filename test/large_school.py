#!/usr/bin/env python3
"""Runs the built program on a year of a large school, and checks the rules on what it prints."""
import json
import random
import re
import sys
import time
from collections import defaultdict
from datetime import date

sys.dont_write_bytecode = True
from program import run

NEW_YEAR = date(2027, 1, 1).toordinal()
COMPANY = ["cats", "dogs", "small_pets", "small_children"]


def make_roster(puppy_count, host_count):
    rng = random.Random(1)

    def dates(longest):
        # Half of all holidays and offers begin in the summer.
        first = NEW_YEAR + rng.choice([rng.randrange(365), rng.randrange(180, 240)])
        last = first + rng.randrange(longest)
        return {"first_night": str(date.fromordinal(first)), "last_night": str(date.fromordinal(last))}

    puppies = [
        {
            "name": f"puppy {number}",
            "born": str(date.fromordinal(NEW_YEAR - rng.randrange(56, 240))),
            "away": [dates(16) for _ in range(3)],
            "cannot_live_with": rng.sample(COMPANY, rng.randrange(2)),
            "needs_fenced_garden": rng.random() < 0.3,
        }
        for number in range(puppy_count)
    ]
    hosts = [
        {
            "name": f"host {number}",
            "limit": rng.choice([1, 1, 2, 3]),
            "free": [dates(21) for _ in range(10)],
            "hours_alone": rng.randrange(6),
            "lives_with": rng.sample(COMPANY, rng.randrange(3)),
            "has_fenced_garden": rng.random() < 0.6,
        }
        for number in range(host_count)
    ]
    litters = [[puppy["name"] for puppy in puppies[at : at + 6]] for at in range(0, puppy_count, 6)]
    return {"puppies": puppies, "hosts": hosts, "keep_apart": litters}


def nights(first_night, last_night):
    return range(date.fromisoformat(first_night).toordinal(), date.fromisoformat(last_night).toordinal() + 1)


def cells(section, heading_lines):
    return [re.split(r" {2,}", line) for line in section.splitlines()[heading_lines:]]


def is_young(puppy, night, away):
    """Whether the puppy was under 26 weeks old when the absence that has this night began."""
    while (puppy["name"], night - 1) in away:
        night -= 1
    return night - date.fromisoformat(puppy["born"]).toordinal() < 26 * 7


def can_share(roster, puppies):
    names = {puppy["name"] for puppy in puppies}
    return len(names) == 1 or (
        not any("dogs" in puppy["cannot_live_with"] for puppy in puppies)
        and all(len(names.intersection(group)) <= 1 for group in roster["keep_apart"])
    )


def check_plan(roster, rows):
    """Checks one method's table, and returns the totals that it adds up to."""
    beds, guests = {}, defaultdict(set)
    for puppy, first, last, count, host, *handover in rows:
        stay = nights(first, last)
        assert len(stay) == int(count)
        previous = beds.get((puppy, stay[0] - 1))
        assert previous != host and handover == ([f"from {previous}"] if previous else [])
        for night in stay:
            assert (puppy, night) not in beds, f"{puppy} is in two places"
            beds[puppy, night] = host
            if host != "UNCOVERED":
                guests[host, night].add(puppy)

    puppies = {puppy["name"]: puppy for puppy in roster["puppies"]}
    hosts = {host["name"]: host for host in roster["hosts"]}
    away = {(name, night) for name in puppies for dates in puppies[name]["away"] for night in nights(**dates)}
    assert beds.keys() == away
    raised = defaultdict(set)
    for name, puppy in puppies.items():
        raised[puppy.get("raised_by")].add(name)

    hours_left_alone = {"young": set(), "older": set()}
    for (host_name, night), names in guests.items():
        host = hosts[host_name]
        assert len(names) <= host["limit"]
        assert any(night in nights(**dates) for dates in host["free"])
        assert not any((own, night) in away for own in raised[host_name]), f"{host_name} is on holiday"
        assert can_share(roster, [puppies[name] for name in names | raised[host_name]])
        for name in names:
            hours_left_alone["young" if is_young(puppies[name], night, away) else "older"].add(host["hours_alone"])
            assert set(puppies[name]["cannot_live_with"]).isdisjoint(host["lives_with"])
            assert host["has_fenced_garden"] or not puppies[name]["needs_fenced_garden"]

    # Each limit has to be reached too, which shows that the school has puppies of both ages.
    assert (max(hours_left_alone["young"]), max(hours_left_alone["older"])) == (2, 4), hours_left_alone

    stays = sum(row[4] != "UNCOVERED" for row in rows)
    handovers = sum(beds.get((puppy, night - 1), host) != host for (puppy, night), host in beds.items())
    return len(beds), stays, handovers, list(beds.values()).count("UNCOVERED")


def check_school(puppy_count, host_count):
    roster = make_roster(puppy_count, host_count)
    started = time.monotonic()
    sections = run(roster).split("\n\n")
    print(f"{puppy_count} puppies, {host_count} hosts: {time.monotonic() - started:.1f} s", *sections[2:], sep="\n")

    old, new = (check_plan(roster, cells(section, 2)) for section in sections[:2])
    assert [tuple(map(int, row[1:])) for row in cells(sections[2], 1)] == [old, new]
    assert new[2] < old[2] and new[3] <= old[3]


def beds_of(stays):
    return sorted(
        (puppy, night, host) for puppy, first, last, host in stays for night in nights(first, last) if host != "UNCOVERED"
    )


def check_replanning(puppy_count, host_count):
    """Saves a plan, has every tenth host drop out, and checks that only their nights move."""
    roster = make_roster(puppy_count, host_count)
    saved = run(roster, "--stays")
    agreed = beds_of((stay["puppy"], stay["first_night"], stay["last_night"], stay["host"]) for stay in json.loads(saved))
    gone = {host["name"] for host in roster["hosts"][::10]}
    del roster["hosts"][::10]
    kept = [bed for bed in agreed if bed[2] not in gone]
    assert 0 < len(kept) < len(agreed)

    sections = run(roster, agreed=saved).split("\n\n")
    old, new, not_kept, to_agree = (cells(section, 2) for section in sections[:4])
    assert check_plan(roster, new)[3] <= check_plan(roster, old)[3]
    old_beds, new_beds, lost = (beds_of((*row[:3], row[4]) for row in rows) for rows in (old, new, not_kept))
    assert set(kept) <= set(old_beds)
    assert sorted(kept + lost) == agreed and {row[5] for row in not_kept} == {"no such host"}
    assert sorted(kept + beds_of((*row[1:4], row[0]) for row in to_agree)) == new_beds


def check_raisers(puppy_count, host_count):
    """Saves a plan, has hosts raise a third of the puppies, and plans both afresh and around what was saved."""
    roster = make_roster(puppy_count, host_count)
    saved = run(roster, "--stays")

    rng = random.Random(2)
    hosts, raised = [host["name"] for host in roster["hosts"]], defaultdict(list)
    for puppy in roster["puppies"][::3]:
        puppy["raised_by"] = rng.choice([name for name in hosts if can_share(roster, [puppy, *raised[name]])])
        raised[puppy["raised_by"]].append(puppy)

    afresh = run(roster).split("\n\n")
    replanned = run(roster, agreed=saved).split("\n\n")
    for section in afresh[:2] + replanned[:2]:
        check_plan(roster, cells(section, 2))
    assert {row[5] for row in cells(replanned[2], 2)} == {"host not free", "kept apart"}


if __name__ == "__main__":
    check_school(300, 60)  # Short of beds all summer.
    check_school(1200, 600)
    check_replanning(120, 40)
    check_replanning(1200, 600)
    check_raisers(1200, 600)
