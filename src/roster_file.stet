// Reads the roster, and refuses one that has a mistake.
import json
import ./keeping_apart { apart_from, keeps_apart }
import ./names { Name, as_read }
import ./nights { nights_in_ten_years }
import ./roster { Puppy, Roster, uncovered_flag }

pub data InvalidRoster { message: Text }

pub fn parse(source: [u8]) -> Roster {
  // Planning takes time and memory for every night away, so no entry may ask for over ten years.
  claim if succeeds {
    every puppy in result.puppies {
      every dates in puppy.away {
        dates.last_night.day_number() - dates.first_night.day_number() < 3653
      }
    }
  }

  // Two puppies that live in one home are in no group together, and both can live with dogs.
  claim if succeeds {
    every a, first in result.puppies {
      every b, second in result.puppies {
        if a != b and first.raised_by is not none and first.raised_by == second.raised_by {
          not first.cannot_live_with.has(:dogs)
            and not result.keep_apart.any(group => group.has(first.name) and group.has(second.name))
        }
      }
    }
  }

  // Unknown fields are refused, or a misspelled keep_apart would silently be dropped.
  roster = json.decode_strict<Roster>(source) catch e { fail InvalidRoster { message: "{e}" } }

  puppy_names = roster.puppies.map(puppy => puppy.name)
  host_names = roster.hosts.map(host => host.name)
  check_distinct("puppies", puppy_names)
  check_host_names(host_names)
  for puppy in roster.puppies { check_raiser(puppy, host_names) }
  for group in roster.keep_apart { check_group(group, puppy_names) }
  check_dates(roster)
  check_housemates(roster)
  roster
}

// Two puppies with one raiser share a home whenever neither is away, which no plan could prevent.
fn check_housemates(roster: Roster) {
  claim if succeeds {
    every a, first in roster.puppies {
      every b, second in roster.puppies {
        if first.raised_by is not none and first.raised_by == second.raised_by {
          not keeps_apart(roster, a, b)
        }
      }
    }
  }

  for id, puppy in roster.puppies {
    raiser = puppy.raised_by else continue
    for other in apart_from(roster, id) {
      if roster.puppies[other].raised_by != raiser { continue }
      pair = "{puppy.name} and {roster.puppies[other].name}"
      fail InvalidRoster { message: "puppies: {pair} must be kept apart, but {raiser} raises both" }
    }
  }
}

// The year 0 is refused because the old module's dates, which are Python's, don't have it.
fn check_dates(roster: Roster) {
  for puppy in roster.puppies {
    if puppy.born.year == 0 {
      fail InvalidRoster { message: "puppies: {puppy.name} can't be born in the year 0" }
    }

    if puppy.away.any(dates => dates.first_night < puppy.born) {
      fail InvalidRoster { message: "puppies: {puppy.name} is away before being born" }
    }

    for dates in puppy.away {
      if dates.span().night_count() > nights_in_ten_years {
        fail InvalidRoster {
          message: "puppies: {puppy.name} is away for more than ten years from {dates.first_night}",
        }
      }
    }
  }

  for host in roster.hosts {
    if host.free.any(dates => dates.first_night.year == 0) {
      fail InvalidRoster { message: "hosts: {host.name} can't be free in the year 0" }
    }
  }
}

fn check_distinct(list_name: Str, names: [Name]) {
  var seen = Set<Text>()
  for name in names {
    if not seen.add(as_read(name)) {
      fail InvalidRoster { message: "{list_name}: {name} is listed twice" }
    }
  }
}

fn check_host_names(names: [Name]) {
  check_distinct("hosts", names)
  if names.any(name => as_read(name) == as_read(uncovered_flag)) {
    fail InvalidRoster { message: "hosts: {uncovered_flag} is kept for nights with no host" }
  }
}

fn check_raiser(puppy: Puppy, host_names: [Name]) {
  if puppy.raised_by is some(raiser) and not host_names.any(name => name == raiser) {
    fail InvalidRoster {
      message: "puppies: {puppy.name} is raised by {json.quote(raiser)}, but no host has that name",
    }
  }
}

fn check_group(group: [Name], puppy_names: [Name]) {
  if group.size < 2 {
    fail InvalidRoster { message: "keep_apart: a group needs two or more names" }
  }

  check_distinct("keep_apart", group)
  if group.first_where(name => not puppy_names.has(name)) is some(unknown) {
    fail InvalidRoster { message: "keep_apart: there's no puppy named {unknown}" }
  }
}
