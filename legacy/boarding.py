"""The school's old way of boarding puppies: a suitability check, and a bed for one night at a time.

This is plain Python, which knows nothing of the command that calls it.
"""
from collections import defaultdict
from dataclasses import dataclass
from datetime import date, timedelta

YOUNG_PUPPY_AGE = timedelta(weeks=26)
MAX_HOURS_ALONE_WHEN_YOUNG = 2
MAX_HOURS_ALONE = 4


@dataclass(frozen=True)
class Puppy:
    name: str
    born: date
    cannot_live_with: frozenset[str] = frozenset()
    needs_fenced_garden: bool = False


@dataclass(frozen=True)
class Household:
    name: str
    limit: int
    free: tuple[tuple[date, date], ...]  # The first and last night of each free period.
    hours_alone: int = 0
    lives_with: frozenset[str] = frozenset()
    has_fenced_garden: bool = False
    raises: frozenset[Puppy] = frozenset()  # Its own puppies.

    def is_free(self, night):
        return any(first <= night <= last for first, last in self.free)


@dataclass(frozen=True)
class Absence:
    puppy: Puppy
    first_night: date
    last_night: date

    def nights(self):
        count = (self.last_night - self.first_night).days + 1
        return [self.first_night + timedelta(days=offset) for offset in range(count)]


def is_suitable(household, absence):
    """Whether the household may look after the puppy, at its age when the absence begins."""
    puppy = absence.puppy
    is_young = absence.first_night - puppy.born < YOUNG_PUPPY_AGE
    return (
        household.hours_alone <= (MAX_HOURS_ALONE_WHEN_YOUNG if is_young else MAX_HOURS_ALONE)
        and puppy.cannot_live_with.isdisjoint(household.lives_with)
        and (household.has_fenced_garden or not puppy.needs_fenced_garden)
    )


def place_night_by_night(absences, households, keep_apart, standing=()):
    """Returns a list for each absence, which has a Household or None for each of its nights.

    A puppy stays where it slept last night if it can, and otherwise takes the first bed on the
    list. Nothing looks ahead, and no puppy is moved to make room for another. `keep_apart` has
    groups of puppies' names, and no two in a group may share a home. A puppy that can't live with
    dogs is kept apart from every other.

    A household takes no guests while a puppy that it raises is away. At home, that puppy uses up
    no bed, but still has to be kept apart.

    `standing` is laid out like the result, and has the beds that families have agreed to. The
    caller has checked that they fit. Each night they're taken before any other.
    """
    apart_from = defaultdict(set)
    for group in keep_apart:
        for name in group:
            apart_from[name].update(group)

    puppies = {absence.puppy for absence in absences}.union(*(home.raises for home in households))
    everyone = {puppy.name for puppy in puppies}
    alone = {puppy.name for puppy in puppies if "dogs" in puppy.cannot_live_with}
    for name in everyone:
        apart_from[name].update(everyone if name in alone else alone)

    away = defaultdict(list)
    for index, absence in enumerate(absences):
        for night in absence.nights():
            away[night].append(index)

    agreed = defaultdict(dict)
    for index, homes in enumerate(standing):
        for offset, home in enumerate(homes):
            if home is not None:
                agreed[absences[index].first_night + timedelta(days=offset)][index] = home

    raised = {home.name: {puppy.name for puppy in home.raises} for home in households}
    raisers = {puppy.name: home.name for home in households for puppy in home.raises}
    suitable = [[home for home in households if is_suitable(home, absence)] for absence in absences]
    beds = [[] for _ in absences]
    for night in sorted(away):
        guests = {home.name: set() for home in households if home.is_free(night)}
        for index in away[night]:
            if raiser := raisers.get(absences[index].puppy.name):
                guests.pop(raiser, None)

        def take_first_bed(index, homes):
            name = absences[index].puppy.name
            for home in homes:
                here = guests.get(home.name)
                if here is None or len(here) >= home.limit:
                    continue
                if here.isdisjoint(apart_from[name]) and raised[home.name].isdisjoint(apart_from[name]):
                    here.add(name)
                    beds[index].append(home)
                    return True
            return False

        agreed_tonight = agreed[night]
        for index, home in agreed_tonight.items():
            guests[home.name].add(absences[index].puppy.name)
            beds[index].append(home)

        waiting = []
        for index in away[night]:
            if index in agreed_tonight:
                continue
            last_home = beds[index][-1] if beds[index] else None
            if last_home is None or not take_first_bed(index, [last_home]):
                waiting.append(index)

        for index in waiting:
            if not take_first_bed(index, suitable[index]):
                beds[index].append(None)

    return beds
