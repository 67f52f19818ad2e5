"""Helpers for timing the built program on a fortnight when a whole school is away."""
import time

from program import run


def july(first, last):
    return {"first_night": f"2027-07-{first:02}", "last_night": f"2027-07-{last:02}"}


def fortnight(puppy_count, host_count):
    """Returns a roster with no groups yet, and its puppies' names."""
    names = [f"P{number}" for number in range(puppy_count)]
    puppies = [{"name": name, "born": "2026-10-01", "away": [july(1, 14)]} for name in names]
    hosts = [{"name": f"H{number}", "limit": 3, "hours_alone": 2, "free": [july(1, 14)]} for number in range(host_count)]
    return {"puppies": puppies, "hosts": hosts}, names


def litters_of(names):
    return [names[at : at + 6] for at in range(0, len(names), 6)]


def plan(title, seconds, roster, agreed=None):
    """Returns the whole-stay plan's uncovered nights and handovers, and whether it's said to be the fullest."""
    started = time.monotonic()
    lines = run(roster, agreed=agreed, seconds=seconds).splitlines()
    *_, handovers, uncovered = next(line for line in lines if line.startswith("Whole stays")).split()
    print(f"{title}: {time.monotonic() - started:.1f} s, {uncovered} uncovered, {handovers} handovers", flush=True)
    return int(uncovered), int(handovers), not lines[-1].startswith("Another plan")
