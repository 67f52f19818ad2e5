#!/usr/bin/env python3
"""Times schools in which a large group, or puppies that can't live with dogs, cut across the litters."""
import random
import sys

sys.dont_write_bytecode = True
from fortnights import fortnight, july, litters_of, plan


def check_crossing_groups():
    roster, names = fortnight(240, 110)
    for first_male in (0, 1):
        roster["keep_apart"] = litters_of(names) + [names[first_male::2]]
        assert plan(f"males from P{first_male}", 10, roster) == (140, 0, True)

    # No matching shows that this school's plan is the fullest, so the search uses all of its tries.
    for puppy in roster["puppies"][60:66]:
        puppy["needs_fenced_garden"] = True
    for host in roster["hosts"][:2]:
        host["has_fenced_garden"] = True
    assert plan("two gardens for one litter", 10, roster)[:2] == (154, 0)

    # Speed isn't bought with worse plans, so each has to match the score that a much slower search got.
    to_match = [(168, 0), (56, 0), (10, 0), (98, 0), (98, 0), (190, 3), (252, 0), (140, 0), (70, 0), (196, 0), (252, 0), (140, 1)]
    for seed, score in enumerate(to_match):
        uncovered, handovers, is_fullest = plan(f"random school {seed}", 10, random_crossing_school(seed))
        assert (uncovered, handovers) <= score
        assert is_fullest or seed in (4, 8, 10)  # It gave up on those three.


def random_crossing_school(seed):
    """Sexes and households are random. Some schools are shuffled, and some have ragged dates."""
    rng = random.Random(seed)
    roster, names = fortnight(240, 110)
    roster["keep_apart"] = litters_of(names) + [rng.sample(names, rng.randint(110, 130))]
    for puppy in roster["puppies"]:
        puppy["needs_fenced_garden"] = rng.random() < 0.3
        if seed % 3 == 2:
            puppy["away"] = [july(rng.randint(1, 3), rng.randint(12, 14))]
    for host in roster["hosts"]:
        host.update(limit=rng.choice([1, 2, 3, 3]), has_fenced_garden=rng.random() < 0.6)
    if seed % 2:
        rng.shuffle(roster["puppies"])
    return roster


def check_loners():
    """The 210 that can share fill 70 homes, which leaves 20 for the 30 that can't."""
    roster, names = fortnight(240, 90)
    roster["keep_apart"] = litters_of(names)
    for puppy in random.Random(1).sample(roster["puppies"], 30):
        puppy["cannot_live_with"] = ["dogs"]
    assert plan("30 that can't live with dogs", 10, roster) == (140, 0, True)


check_crossing_groups()
check_loners()
