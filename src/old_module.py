"""The Python side of old_module.stet. It only translates, and boarding.py makes every decision."""
from collections import defaultdict

import boarding


def suitable_hosts(school, trips):
    homes = _households(school)
    return [
        [index for index, home in enumerate(homes) if boarding.is_suitable(home, absence)]
        for absence in _absences(school, trips)
    ]


def place_night_by_night(school, trips, standing):
    homes = _households(school)
    agreed = [[None if index is None else homes[index] for index in beds] for beds in standing]
    plan = boarding.place_night_by_night(_absences(school, trips), homes, school.keep_apart, agreed)
    indexes = {host.name: index for index, host in enumerate(school.hosts)}
    return [[None if home is None else indexes[home.name] for home in beds] for beds in plan]


def _households(school):
    raised = defaultdict(list)
    for puppy in school.puppies:
        raised[puppy.raised_by].append(_puppy(puppy))

    return [
        boarding.Household(
            name=host.name,
            limit=host.limit,
            free=tuple((dates.first_night, dates.last_night) for dates in host.free),
            hours_alone=host.hours_alone,
            lives_with=frozenset(company.value for company in host.lives_with),
            has_fenced_garden=host.has_fenced_garden,
            raises=frozenset(raised[host.name]),
        )
        for host in school.hosts
    ]


def _puppy(puppy):
    return boarding.Puppy(
        name=puppy.name,
        born=puppy.born,
        cannot_live_with=frozenset(company.value for company in puppy.cannot_live_with),
        needs_fenced_garden=puppy.needs_fenced_garden,
    )


def _absences(school, trips):
    puppies = [_puppy(puppy) for puppy in school.puppies]
    return [boarding.Absence(puppies[trip.puppy], trip.dates.first_night, trip.dates.last_night) for trip in trips]
