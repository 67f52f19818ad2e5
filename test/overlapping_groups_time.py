#!/usr/bin/env python3
"""Times schools in which a large group, or puppies that can't live with dogs, cut across the litters."""
import random
import sys
from collections import namedtuple

sys.dont_write_bytecode = True
from fortnights import fortnight, july, litters_of, plan

# What an earlier and much slower search got for each random school.
Benchmark = namedtuple("Benchmark", "seed uncovered handovers gave_up")
BENCHMARKS = [
    Benchmark(seed=0, uncovered=168, handovers=0, gave_up=False),
    Benchmark(seed=1, uncovered=56, handovers=0, gave_up=False),
    Benchmark(seed=2, uncovered=10, handovers=0, gave_up=False),
    Benchmark(seed=3, uncovered=98, handovers=0, gave_up=False),
    Benchmark(seed=4, uncovered=98, handovers=0, gave_up=True),
    Benchmark(seed=5, uncovered=190, handovers=3, gave_up=False),
    Benchmark(seed=6, uncovered=252, handovers=0, gave_up=False),
    Benchmark(seed=7, uncovered=140, handovers=0, gave_up=False),
    Benchmark(seed=8, uncovered=70, handovers=0, gave_up=True),
    Benchmark(seed=9, uncovered=196, handovers=0, gave_up=False),
    Benchmark(seed=10, uncovered=252, handovers=0, gave_up=True),
    Benchmark(seed=11, uncovered=140, handovers=1, gave_up=False),
]


def school_with_males(first_male):
    """Every other puppy is male, and there are ten more males than homes."""
    roster, names = fortnight(240, 110)
    roster["keep_apart"] = litters_of(names) + [names[first_male::2]]
    return roster


def check_males_in_either_order():
    for first_male in (0, 1):
        assert plan(f"males from P{first_male}", 10, school_with_males(first_male)) == (140, 0, True)


def check_search_that_uses_every_try():
    """No ceiling shows that this school's plan is the fullest, so the search can't stop early."""
    roster = school_with_males(1)
    for puppy in roster["puppies"][60:66]:
        puppy["needs_fenced_garden"] = True
    for host in roster["hosts"][:2]:
        host["has_fenced_garden"] = True
    assert plan("two gardens for one litter", 10, roster)[:2] == (154, 0)


def check_random_schools():
    """Speed isn't bought with worse plans, and the search may only give up where the slower one did."""
    for slower in BENCHMARKS:
        uncovered, handovers, is_fullest = plan(f"random school {slower.seed}", 10, random_crossing_school(slower.seed))
        assert (uncovered, handovers) <= (slower.uncovered, slower.handovers)
        assert is_fullest or slower.gave_up


def random_crossing_school(seed):
    """Sexes and households are random. Some schools are shuffled, and some have ragged dates."""
    rng = random.Random(seed)
    roster, names = fortnight(240, 110)
    roster["keep_apart"] = litters_of(names) + [rng.sample(names, rng.randint(110, 130))]
    for puppy in roster["puppies"]:
        puppy["needs_fenced_garden"] = rng.random() < 0.3
        if seed % 3 == 2:
            puppy["away"] = [july(rng.randint(1, 3), rng.randint(12, 14))]
    for host in roster["hosts"]:
        host.update(limit=rng.choice([1, 2, 3, 3]), has_fenced_garden=rng.random() < 0.6)
    if seed % 2:
        rng.shuffle(roster["puppies"])
    return roster


def check_loners():
    """The 210 that can share fill 70 homes, which leaves 20 for the 30 that can't."""
    roster, names = fortnight(240, 90)
    roster["keep_apart"] = litters_of(names)
    for puppy in random.Random(1).sample(roster["puppies"], 30):
        puppy["cannot_live_with"] = ["dogs"]
    assert plan("30 that can't live with dogs", 10, roster) == (140, 0, True)


check_males_in_either_order()
check_search_that_uses_every_try()
check_random_schools()
check_loners()
