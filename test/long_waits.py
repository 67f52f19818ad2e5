#!/usr/bin/env python3
"""Times the built program on fortnights when a whole school is away, and large groups are kept apart."""
import json
import os
import random
import subprocess
import time


def july(first, last):
    return {"first_night": f"2027-07-{first:02}", "last_night": f"2027-07-{last:02}"}


def fortnight(puppy_count, host_count):
    """Returns a roster with no groups yet, and its puppies' names."""
    names = [f"P{number}" for number in range(puppy_count)]
    puppies = [{"name": name, "born": "2026-10-01", "away": [july(1, 14)]} for name in names]
    hosts = [{"name": f"H{number}", "limit": 3, "hours_alone": 2, "free": [july(1, 14)]} for number in range(host_count)]
    return {"puppies": puppies, "hosts": hosts}, names


def litters_of(names):
    return [names[at : at + 6] for at in range(0, len(names), 6)]


def run(seconds, roster, *options):
    with open("roster.json", "w") as file:
        json.dump(roster, file)
    return subprocess.check_output([os.environ["PROGRAM"], "roster.json", *options], text=True, timeout=seconds)


def plan(title, seconds, roster, *options):
    """Returns the whole-stay plan's uncovered nights and handovers, and whether it's said to be the fullest."""
    started = time.monotonic()
    lines = run(seconds, roster, *options).splitlines()
    *_, handovers, uncovered = next(line for line in lines if line.startswith("Whole stays")).split()
    print(f"{title}: {time.monotonic() - started:.1f} s, {uncovered} uncovered, {handovers} handovers", flush=True)
    return int(uncovered), int(handovers), not lines[-1].startswith("Another plan")


def parts_of(saved, males):
    """Ways to keep some of a saved plan: by its order, by sex, by night, and at random."""
    rng = random.Random(1)
    return {
        "the first half": saved[: len(saved) // 2],
        "the males": [stay for stay in saved if stay["puppy"] in males],
        "the females": [stay for stay in saved if stay["puppy"] not in males],
        "the first week": [stay | july(1, 7) for stay in saved],
        "some nights of each stay": [stay | july(rng.randint(1, 7), rng.randint(7, 14)) for stay in saved],
        **{f"a random {share:.0%}": [stay for stay in saved if rng.random() < share] for share in (0.2, 0.5, 0.9)},
    }


def check_replanning():
    """Any part of a saved plan leads back to one as good, in the 14 s that planning afresh once took."""
    roster, names = fortnight(1200, 590)
    roster["keep_apart"] = [names[::2]]
    saved = json.loads(run(60, roster, "--stays"))
    for title, stays in parts_of(saved, set(names[::2])).items():
        with open("agreed.json", "w") as file:
            json.dump(stays, file)
        assert plan(f"keeping {title}", 14, roster, "--agreed", "agreed.json") == (140, 0, True)


def check_crossing_groups():
    roster, names = fortnight(240, 110)
    for first_male in (0, 1):
        roster["keep_apart"] = litters_of(names) + [names[first_male::2]]
        assert plan(f"males from P{first_male}", 10, roster) == (140, 0, True)

    # No matching shows that this school's plan is the fullest, so the search uses all of its tries.
    for puppy in roster["puppies"][60:66]:
        puppy["needs_fenced_garden"] = True
    for host in roster["hosts"][:2]:
        host["has_fenced_garden"] = True
    assert plan("two gardens for one litter", 10, roster)[:2] == (154, 0)

    # Speed isn't bought with worse plans, so each has to match the score that a much slower search got.
    to_match = [(168, 0), (56, 0), (10, 0), (98, 0), (98, 0), (190, 3), (252, 0), (140, 0), (70, 0), (196, 0), (252, 0), (140, 1)]
    for seed, score in enumerate(to_match):
        uncovered, handovers, is_fullest = plan(f"random school {seed}", 10, random_crossing_school(seed))
        assert (uncovered, handovers) <= score
        assert is_fullest or seed in (4, 8, 10)  # It gave up on those three.


def random_crossing_school(seed):
    """Sexes and households are random. Some schools are shuffled, and some have ragged dates."""
    rng = random.Random(seed)
    roster, names = fortnight(240, 110)
    roster["keep_apart"] = litters_of(names) + [rng.sample(names, rng.randint(110, 130))]
    for puppy in roster["puppies"]:
        puppy["needs_fenced_garden"] = rng.random() < 0.3
        if seed % 3 == 2:
            puppy["away"] = [july(rng.randint(1, 3), rng.randint(12, 14))]
    for host in roster["hosts"]:
        host.update(limit=rng.choice([1, 2, 3, 3]), has_fenced_garden=rng.random() < 0.6)
    if seed % 2:
        rng.shuffle(roster["puppies"])
    return roster


check_replanning()
check_crossing_groups()
