"""The school's old way of boarding puppies: a suitability check, and a bed for one night at a time.

This is plain Python, which knows nothing of the command that calls it.
"""
from collections import defaultdict
from dataclasses import dataclass
from datetime import date, timedelta

YOUNG_PUPPY_AGE = timedelta(weeks=26)
MAX_HOURS_ALONE_WHEN_YOUNG = 2
MAX_HOURS_ALONE = 4


@dataclass(frozen=True)
class Puppy:
    name: str
    born: date
    cannot_live_with: frozenset[str] = frozenset()
    needs_fenced_garden: bool = False


@dataclass(frozen=True)
class Household:
    name: str
    limit: int
    free: tuple[tuple[date, date], ...]  # The first and last night of each free period.
    hours_alone: int = 0
    lives_with: frozenset[str] = frozenset()
    has_fenced_garden: bool = False
    raises: frozenset[Puppy] = frozenset()  # Its own puppies.

    def is_free(self, night):
        return any(first <= night <= last for first, last in self.free)


@dataclass(frozen=True)
class Absence:
    puppy: Puppy
    first_night: date
    last_night: date

    def nights(self):
        count = (self.last_night - self.first_night).days + 1
        return [self.first_night + timedelta(days=offset) for offset in range(count)]


def is_suitable(household, absence):
    """Whether the household may look after the puppy, at its age when the absence begins."""
    puppy = absence.puppy
    is_young = absence.first_night - puppy.born < YOUNG_PUPPY_AGE
    return (
        household.hours_alone <= (MAX_HOURS_ALONE_WHEN_YOUNG if is_young else MAX_HOURS_ALONE)
        and puppy.cannot_live_with.isdisjoint(household.lives_with)
        and (household.has_fenced_garden or not puppy.needs_fenced_garden)
    )


def place_night_by_night(absences, households, keep_apart, standing=()):
    """Returns a list for each absence, which has a Household or None for each of its nights.

    A puppy stays where it slept last night if it can, and otherwise takes the first bed on the
    list. Nothing looks ahead, and no puppy is moved to make room for another. `keep_apart` has
    groups of puppies' names, and no two in a group may share a home. A puppy that can't live with
    dogs is kept apart from every other.

    A household takes no guests while a puppy that it raises is away. At home, that puppy uses up
    no bed, but still has to be kept apart.

    `standing` is laid out like the result, and has the beds that families have agreed to. The
    caller has checked that they fit. Each night they're taken before any other.
    """
    apart_from = _apart_from(absences, households, keep_apart)
    raised = {home.name: {puppy.name for puppy in home.raises} for home in households}
    agreed = _agreed_by_night(absences, standing)
    suitable = [[home for home in households if is_suitable(home, absence)] for absence in absences]
    beds = [[] for _ in absences]
    for night, away in sorted(_away_by_night(absences).items()):
        tonight = _Night(night, away, households, raised, apart_from)
        for index, home in agreed[night].items():
            tonight.give_bed(index, home)

        for index in away:
            if beds[index] and (last_home := beds[index][-1]):
                tonight.find_bed(index, [last_home])

        for index in away:
            tonight.find_bed(index, suitable[index])
            beds[index].append(tonight.beds.get(index))

    return beds


class _Night:
    """The beds that have been given out on one night. A puppy is known by its absence's index."""

    def __init__(self, night, away, households, raised, apart_from):
        self.beds = {}
        self._away = away
        self._raised = raised
        self._apart_from = apart_from
        away_names = set(away.values())
        # Only the households that can take guests tonight are listed.
        self._guests = {
            home.name: set() for home in households if home.is_free(night) and raised[home.name].isdisjoint(away_names)
        }

    def give_bed(self, index, home):
        self.beds[index] = home
        self._guests[home.name].add(self._away[index])

    def find_bed(self, index, homes):
        """Gives the puppy a bed in the first of `homes` that can take it, unless it has one already."""
        if index in self.beds:
            return
        apart = self._apart_from[self._away[index]]
        for home in homes:
            if home.name not in self._guests:
                continue
            guests = self._guests[home.name]
            if len(guests) < home.limit and guests.isdisjoint(apart) and self._raised[home.name].isdisjoint(apart):
                self.give_bed(index, home)
                return


def _apart_from(absences, households, keep_apart):
    """For each puppy's name, the names of those that it mustn't share a home with."""
    apart_from = defaultdict(set)
    for group in keep_apart:
        for name in group:
            apart_from[name].update(group)

    puppies = {absence.puppy for absence in absences}.union(*(home.raises for home in households))
    everyone = {puppy.name for puppy in puppies}
    alone = {puppy.name for puppy in puppies if "dogs" in puppy.cannot_live_with}
    for name in everyone:
        apart_from[name].update(everyone if name in alone else alone)
    return apart_from


def _away_by_night(absences):
    """For each night, the name of each puppy that's away, by its absence's index."""
    away = defaultdict(dict)
    for index, absence in enumerate(absences):
        for night in absence.nights():
            away[night][index] = absence.puppy.name
    return away


def _agreed_by_night(absences, standing):
    """For each night, each puppy's agreed Household, by its absence's index."""
    agreed = defaultdict(dict)
    for index, homes in enumerate(standing):
        for offset, home in enumerate(homes):
            if home is not None:
                agreed[absences[index].first_night + timedelta(days=offset)][index] = home
    return agreed
