#!/usr/bin/env python3
"""Times replanning around part of a saved plan, in a large school whose males are kept apart."""
import json
import random
import sys
import time

sys.dont_write_bytecode = True
from fortnights import fortnight, july, plan
from program import run


def parts_of(saved, males):
    """Ways to keep some of a saved plan: by its order, by sex, by night, and at random."""
    rng = random.Random(1)
    return {
        "the first half": saved[: len(saved) // 2],
        "the males": [stay for stay in saved if stay["puppy"] in males],
        "the females": [stay for stay in saved if stay["puppy"] not in males],
        "the first week": [stay | july(1, 7) for stay in saved],
        "some nights of each stay": [stay | july(rng.randint(1, 7), rng.randint(7, 14)) for stay in saved],
        **{f"a random {share:.0%}": [stay for stay in saved if rng.random() < share] for share in (0.2, 0.5, 0.9)},
    }


def check_replanning(puppy_count, most_parts=None):
    """Any part of a saved plan leads back to one as good, about as quickly as planning afresh."""
    roster, names = fortnight(puppy_count, puppy_count // 2 - 10)
    roster["keep_apart"] = [names[::2]]
    started = time.monotonic()
    saved = json.loads(run(roster, "--stays", seconds=60))
    seconds = 3 * (time.monotonic() - started) + 2  # This allows for a busy machine.
    for title, stays in list(parts_of(saved, set(names[::2])).items())[:most_parts]:
        assert plan(f"{puppy_count} puppies, keeping {title}", seconds, roster, agreed=json.dumps(stays)) == (140, 0, True)


check_replanning(1200, most_parts=1)
check_replanning(800)
