#!/usr/bin/env python3
"""Tests the old Python module by itself."""
import sys
import unittest
from datetime import date, timedelta
from pathlib import Path

sys.dont_write_bytecode = True
sys.path.insert(0, str(Path(__file__).resolve().parent.parent / "legacy"))
from boarding import Absence, Household, Puppy, is_suitable, place_night_by_night


def july(day):
    return date(2027, 7, day)


def away(name="Alfie", first=1, last=1, born=date(2026, 7, 1), **needs):
    return Absence(Puppy(name, born, **needs), july(first), july(last))


def home(name="Baker", first=1, last=31, limit=1, **details):
    return Household(name, limit, ((july(first), july(last)),), **details)


def place(absences, homes, keep_apart=(), standing=()):
    """Gives each absence as a word, with its host's initial or a dash for each night."""
    by_initial = {each.name[0]: each for each in homes}
    agreed = [[by_initial.get(initial) for initial in word] for word in standing]
    plan = place_night_by_night(absences, homes, keep_apart, agreed)
    return ["".join(bed.name[0] if bed else "-" for bed in beds) for beds in plan]


class Suitability(unittest.TestCase):
    def test_a_puppy_avoids_only_what_it_cannot_live_with(self):
        chaser = away(cannot_live_with=frozenset({"cats"}))
        self.assertFalse(is_suitable(home(lives_with=frozenset({"cats", "dogs"})), chaser))
        self.assertTrue(is_suitable(home(lives_with=frozenset({"dogs"})), chaser))

    def test_a_fenced_garden_matters_only_if_it_is_needed(self):
        self.assertTrue(is_suitable(home(), away()))
        self.assertFalse(is_suitable(home(), away(needs_fenced_garden=True)))
        self.assertTrue(is_suitable(home(has_fenced_garden=True), away(needs_fenced_garden=True)))

    def test_a_puppy_may_be_left_for_longer_from_26_weeks(self):
        for days_old, most_hours in [(181, 2), (182, 4)]:
            absence = away(born=july(1) - timedelta(days=days_old))
            self.assertTrue(is_suitable(home(hours_alone=most_hours), absence))
            self.assertFalse(is_suitable(home(hours_alone=most_hours + 1), absence))


class Placement(unittest.TestCase):
    def test_the_first_suitable_bed_is_taken_without_looking_ahead(self):
        homes = [home("Adams", hours_alone=8), home("Baker", last=2), home("Chen")]
        self.assertEqual(place([away(last=4)], homes), ["BBCC"])

    def test_a_puppy_keeps_its_bed_when_another_arrives(self):
        absences = [away("Alfie", 2, 4), away("Bess", 1, 3)]
        self.assertEqual(place(absences, [home()]), ["--B", "BBB"])

    def test_a_home_is_shared_up_to_its_limit_by_puppies_that_may_meet(self):
        absences = [away(name) for name in ["Alfie", "Bess", "Cleo", "Digby"]]
        self.assertEqual(place(absences, [home(limit=2)], [["Bess", "Alfie"]]), ["B", "-", "B", "-"])

    def test_an_agreed_bed_comes_before_last_nights(self):
        absences = [away("Alfie", 1, 4), away("Bess", 3, 3)]
        self.assertEqual(place(absences, [home()], standing=["----", "B"]), ["BB-B", "B"])
        self.assertEqual(place(absences, [home(limit=2)], [["Alfie", "Bess"]], ["----", "B"]), ["BB-B", "B"])

    def test_an_agreed_bed_counts_as_last_nights(self):
        self.assertEqual(place([away(last=4)], [home(), home("Chen")], standing=["-C--"]), ["BCCC"])

    def test_a_raiser_takes_no_guests_while_any_of_their_own_puppies_is_away(self):
        absences = [away("Alfie", 1, 6), away("Bess", 2, 3), away("Cleo", 5, 5)]
        raiser = home(limit=3, raises=frozenset({absences[1].puppy, absences[2].puppy}))
        self.assertEqual(place(absences, [raiser]), ["B--B-B", "--", "-"])

    def test_a_puppy_at_home_takes_no_bed_but_is_kept_apart(self):
        raiser = home(raises=frozenset({away("Cleo").puppy}))
        self.assertEqual(place([away("Alfie"), away("Bess")], [raiser], [["Alfie", "Cleo"]]), ["-", "B"])

    def test_a_puppy_that_cannot_live_with_dogs_has_a_home_to_itself(self):
        alfie, bess = away("Alfie"), away("Bess", cannot_live_with=frozenset({"dogs"}))
        for first, second in [(alfie, bess), (bess, alfie)]:
            self.assertEqual(place([first, second], [home(limit=2)]), ["B", "-"])
            self.assertEqual(place([first], [home(raises=frozenset({second.puppy}))]), ["-"])


unittest.main()
