// The school's file of puppies and hosts.
import json { Json }
import time { Date }
import unicode
import ./nights { Dates, Span }

// Positions in the roster's lists.
pub type PuppyId = Size
pub type HostId = Size

pub type Name = Text where not as_read(it).is_empty(), "can't be blank"
pub type HoursPerDay = Int where 0 <= it <= 24
pub type Limit = Int where it >= 0
pub type Company = cats | dogs | small_pets | small_children

pub data Puppy {
  name: Name,
  born: Date,
  away: List<Dates>,
  cannot_live_with: List<Company> = [],
  needs_fenced_garden: Bool = false,
  raised_by: Text? = none,  // The host that it lives with whenever it isn't away.
}

pub data Host {
  name: Name,
  limit: Limit,  // The most puppies on any one night.
  free: List<Dates>,
  hours_alone: HoursPerDay,  // The longest that a puppy would be left.
  lives_with: List<Company> = [],
  has_fenced_garden: Bool = false,
}

pub data Roster {
  puppies: List<Puppy>,
  hosts: List<Host>,
  keep_apart: List<List<Name>> = [],  // No two puppies in a group may share a home.
}

pub Roster is Json

// An unbroken run of nights for which a puppy's raiser is away.
pub data Trip { puppy: PuppyId, dates: Dates }

// What the report has in place of a host's name on a night with no host.
pub const uncovered_flag = "UNCOVERED"

// No dog is a puppy for this long, so a longer holiday has a mistyped year.
pub const nights_in_ten_years = 3653

pub data InvalidRoster { message: Text }

pub fn Roster.parse(source: [u8]) -> Roster {
  // Planning takes time and memory for every night away, so no entry may ask for over ten years.
  claim if succeeds {
    every puppy in result.puppies {
      every dates in puppy.away {
        dates.last_night.day_number() - dates.first_night.day_number() < 3653
      }
    }
  }

  // Two puppies that live in one home are in no group together, and both can live with dogs.
  claim if succeeds {
    every a, first in result.puppies {
      every b, second in result.puppies {
        if a != b and first.raised_by is not none and first.raised_by == second.raised_by {
          not first.cannot_live_with.has(:dogs)
            and not result.keep_apart.any(group => group.has(first.name) and group.has(second.name))
        }
      }
    }
  }

  // Unknown fields are refused, or a misspelled keep_apart would silently be dropped.
  roster = json.decode_strict<Roster>(source) catch e { fail InvalidRoster { message: "{e}" } }

  puppy_names = roster.puppies.map(puppy => puppy.name)
  host_names = roster.hosts.map(host => host.name)
  check_distinct("puppies", puppy_names)
  check_host_names(host_names)
  for puppy in roster.puppies { check_raiser(puppy, host_names) }
  for group in roster.keep_apart { check_group(group, puppy_names) }
  check_dates(roster)
  check_housemates(roster)
  roster
}

// Two puppies with one raiser share a home whenever neither is away, which no plan could prevent.
fn check_housemates(roster: Roster) {
  claim if succeeds {
    every a, first in roster.puppies {
      every b, second in roster.puppies {
        if first.raised_by is not none and first.raised_by == second.raised_by {
          not roster.keeps_apart(a, b)
        }
      }
    }
  }

  for id, puppy in roster.puppies {
    raiser = puppy.raised_by else continue
    for other in roster.apart_from(id) {
      if roster.puppies[other].raised_by != raiser { continue }
      pair = "{puppy.name} and {roster.puppies[other].name}"
      fail InvalidRoster { message: "puppies: {pair} must be kept apart, but {raiser} raises both" }
    }
  }
}

// The year 0 is refused because the old module's dates, which are Python's, don't have it.
fn check_dates(roster: Roster) {
  for puppy in roster.puppies {
    if puppy.born.year == 0 {
      fail InvalidRoster { message: "puppies: {puppy.name} can't be born in the year 0" }
    }

    if puppy.away.any(dates => dates.first_night < puppy.born) {
      fail InvalidRoster { message: "puppies: {puppy.name} is away before being born" }
    }

    for dates in puppy.away {
      if dates.span().night_count() > nights_in_ten_years {
        fail InvalidRoster {
          message: "puppies: {puppy.name} is away for more than ten years from {dates.first_night}",
        }
      }
    }
  }

  for host in roster.hosts {
    if host.free.any(dates => dates.first_night.year == 0) {
      fail InvalidRoster { message: "hosts: {host.name} can't be free in the year 0" }
    }
  }
}

// What a reader of the report can tell of a name: its words, without case or invisible characters.
// The report prints every control character as U+FFFD, so those only separate words.
pub fn as_read(name: Str) -> Text {
  var visible = ""
  for char in name.chars {
    if unicode.is_default_ignorable(char) { continue }
    visible.push_char(if char.is_unsafe_to_print() or char == '\u{fffd}' { ' ' } else { char })
  }

  unicode.name_key(unicode.words(visible).join(" "))
}

fn check_distinct(list_name: Str, names: [Name]) {
  var seen = Set<Text>()
  for name in names {
    if not seen.add(as_read(name)) {
      fail InvalidRoster { message: "{list_name}: {name} is listed twice" }
    }
  }
}

fn check_host_names(names: [Name]) {
  check_distinct("hosts", names)
  if names.any(name => as_read(name) == as_read(uncovered_flag)) {
    fail InvalidRoster { message: "hosts: {uncovered_flag} is kept for nights with no host" }
  }
}

fn check_raiser(puppy: Puppy, host_names: [Name]) {
  if puppy.raised_by is some(raiser) and not host_names.any(name => name == raiser) {
    fail InvalidRoster {
      message: "puppies: {puppy.name} is raised by {json.quote(raiser)}, but no host has that name",
    }
  }
}

fn check_group(group: [Name], puppy_names: [Name]) {
  if group.size < 2 {
    fail InvalidRoster { message: "keep_apart: a group needs two or more names" }
  }

  check_distinct("keep_apart", group)
  if group.first_where(name => not puppy_names.has(name)) is some(unknown) {
    fail InvalidRoster { message: "keep_apart: there's no puppy named {unknown}" }
  }
}

// Returns the trips in order of their first nights. A puppy's entries that overlap or touch make
// one trip, so it never needs two beds on one night.
pub fn Roster.trips(self) -> List<Trip> {
  // Each puppy's trips have just the nights that it's away.
  claim every trip in result { trip.puppy < @puppies.size }
  claim every id, puppy in @puppies {
    every night: Int {
      result.any(trip => trip.puppy == id and trip.dates.has(night)) == puppy.is_away(night)
    }
  }

  claim every later in 0..result.size {
    every earlier in 0..later { are_separate(result[earlier], result[later]) }
  }

  claim every later in 0..result.size {
    every earlier in 0..later {
      result[earlier].dates.first_night.day_number() <= result[later].dates.first_night.day_number()
    }
  }

  var trips = List<Trip>()
  for id, puppy in @puppies {
    invariant every trip in trips { trip.puppy < id }

    trips.append(puppy.trips(id))
  }

  trips.sorted_by(trip => trip.dates.first_night.day_number())
}

fn Puppy.trips(self, id: PuppyId) -> List<Trip> {
  claim every trip in result { trip.puppy == id }
  claim every night: Int { result.any(trip => trip.dates.has(night)) == @is_away(night) }
  claim every later in 0..result.size {
    every earlier in 0..later { are_separate(result[earlier], result[later]) }
  }

  spans = nights.merged(@away.map(dates => dates.span()))
  spans.map(span => Trip { puppy: id, dates: span.dates() })
}

pub spec fn Puppy.is_away(self, night: Int) -> Bool { @away.any(dates => dates.has(night)) }

// Two trips are for different puppies, or have a night at home between them.
pub spec fn are_separate(a: Trip, b: Trip) -> Bool {
  a.puppy != b.puppy
    or a.dates.last_night.day_number() + 1 < b.dates.first_night.day_number()
    or b.dates.last_night.day_number() + 1 < a.dates.first_night.day_number()
}

// A host is on holiday whenever a puppy that they raise is away.
pub spec fn Roster.is_on_holiday(self, host_name: Text, night: Int) -> Bool {
  @puppies.any(puppy => puppy.raised_by == host_name and puppy.is_away(night))
}

pub spec fn Roster.is_free(self, host: Host, night: Int) -> Bool {
  host.free.any(dates => dates.has(night)) and not @is_on_holiday(host.name, night)
}

// Returns each raiser's holidays, by the host's name.
pub fn Roster.holidays(self) -> Map<Text, List<Span>> {
  claim every name: Text, night: Int {
    (result.get(name) else []).any(span => span.has(night)) == @is_on_holiday(name, night)
  }

  var holidays = Map<Text, List<Span>>()
  for id, puppy in @puppies {
    invariant every name: Text, night: Int {
      (holidays.get(name) else []).any(span => span.has(night))
        == @puppies[..id].any(own => own.raised_by == name and own.is_away(night))
    }

    raiser = puppy.raised_by else continue
    holidays.get_or_insert(raiser, []).append(puppy.away.map(dates => dates.span()))
  }

  holidays
}

// Every other puppy is a dog, so one that can't live with dogs needs a home to itself.
pub fn Puppy.lives_alone(self) -> Bool { @cannot_live_with.has(:dogs) }

pub spec fn Roster.keeps_apart(self, a: PuppyId, b: PuppyId) -> Bool {
  a != b
    and (@puppies[a].lives_alone()
      or @puppies[b].lives_alone()
      or @keep_apart.any(group => group.has(@puppies[a].name) and group.has(@puppies[b].name)))
}

// Returns the puppies that mustn't share a home with this one.
pub fn Roster.apart_from(self, puppy: PuppyId) -> List<PuppyId> {
  require puppy < @puppies.size
  claim every other in 0..@puppies.size { result.has(other) == @keeps_apart(puppy, other) }

  lives_alone = @puppies[puppy].lives_alone()
  groups = @keep_apart.filter(group => group.has(@puppies[puppy].name))
  var others = List<PuppyId>()
  for id, other in @puppies {
    if id == puppy { continue }
    if lives_alone or other.lives_alone() or groups.any(group => group.has(other.name)) {
      others.push(id)
    }
  }

  others
}

// The host raises a puppy that must be kept apart from this guest.
pub spec fn Roster.is_barred(self, guest: PuppyId, host_name: Text) -> Bool {
  any id, own in @puppies { own.raised_by == host_name and @keeps_apart(guest, id) }
}
