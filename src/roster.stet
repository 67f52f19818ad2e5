// The school's file of puppies and hosts.
import json { Json }
import time { Date }
import ./names { Name }
import ./nights { Dates, Span }

// Positions in the roster's lists.
pub type PuppyId = Size
pub type HostId = Size

pub type HoursPerDay = Int where 0 <= it <= 24
pub type Limit = Int where it >= 0
pub type Company = cats | dogs | small_pets | small_children

pub data Puppy {
  name: Name,
  born: Date,
  away: List<Dates>,
  cannot_live_with: List<Company> = [],
  needs_fenced_garden: Bool = false,
  raised_by: Text? = none,  // The host that it lives with whenever it isn't away.
}

pub data Host {
  name: Name,
  limit: Limit,  // The most puppies on any one night.
  free: List<Dates>,
  hours_alone: HoursPerDay,  // The longest that a puppy would be left.
  lives_with: List<Company> = [],
  has_fenced_garden: Bool = false,
}

pub data Roster {
  puppies: List<Puppy>,
  hosts: List<Host>,
  keep_apart: List<List<Name>> = [],  // No two puppies in a group may share a home.
}

pub Roster is Json

// An unbroken run of nights for which a puppy's raiser is away.
pub data Trip { puppy: PuppyId, dates: Dates }

// What the report has in place of a host's name on a night with no host.
pub const uncovered_flag = "UNCOVERED"

// Returns the trips in order of their first nights. A puppy's entries that overlap or touch make
// one trip, so it never needs two beds on one night.
pub fn Roster.trips(self) -> List<Trip> {
  // Each puppy's trips have just the nights that it's away.
  claim every trip in result { trip.puppy < @puppies.size }
  claim every id, puppy in @puppies {
    every night: Int {
      result.any(trip => trip.puppy == id and trip.dates.has(night)) == puppy.is_away(night)
    }
  }

  claim every later in 0..result.size {
    every earlier in 0..later { are_separate(result[earlier], result[later]) }
  }

  claim every later in 0..result.size {
    every earlier in 0..later {
      result[earlier].dates.first_night.day_number() <= result[later].dates.first_night.day_number()
    }
  }

  var trips = List<Trip>()
  for id, puppy in @puppies {
    invariant every trip in trips { trip.puppy < id }

    trips.append(puppy.trips(id))
  }

  trips.sorted_by(trip => trip.dates.first_night.day_number())
}

fn Puppy.trips(self, id: PuppyId) -> List<Trip> {
  claim every trip in result { trip.puppy == id }
  claim every night: Int { result.any(trip => trip.dates.has(night)) == @is_away(night) }
  claim every later in 0..result.size {
    every earlier in 0..later { are_separate(result[earlier], result[later]) }
  }

  spans = nights.merged(@away.map(dates => dates.span()))
  spans.map(span => Trip { puppy: id, dates: span.dates() })
}

pub spec fn Puppy.is_away(self, night: Int) -> Bool { @away.any(dates => dates.has(night)) }

// Two trips are for different puppies, or have a night at home between them.
pub spec fn are_separate(a: Trip, b: Trip) -> Bool {
  a.puppy != b.puppy
    or a.dates.last_night.day_number() + 1 < b.dates.first_night.day_number()
    or b.dates.last_night.day_number() + 1 < a.dates.first_night.day_number()
}

// A host is on holiday whenever a puppy that they raise is away.
pub spec fn Roster.is_on_holiday(self, host_name: Text, night: Int) -> Bool {
  @puppies.any(puppy => puppy.raised_by == host_name and puppy.is_away(night))
}

pub spec fn Roster.is_free(self, host: Host, night: Int) -> Bool {
  host.free.any(dates => dates.has(night)) and not @is_on_holiday(host.name, night)
}

// Returns each raiser's holidays, by the host's name.
pub fn Roster.holidays(self) -> Map<Text, List<Span>> {
  claim every name: Text, night: Int {
    (result.get(name) else []).any(span => span.has(night)) == @is_on_holiday(name, night)
  }

  var holidays = Map<Text, List<Span>>()
  for id, puppy in @puppies {
    invariant every name: Text, night: Int {
      (holidays.get(name) else []).any(span => span.has(night))
        == @puppies[..id].any(own => own.raised_by == name and own.is_away(night))
    }

    raiser = puppy.raised_by else continue
    holidays.get_or_insert(raiser, []).append(puppy.away.map(dates => dates.span()))
  }

  holidays
}

// Every other puppy is a dog, so one that can't live with dogs needs a home to itself.
pub fn Puppy.lives_alone(self) -> Bool { @cannot_live_with.has(:dogs) }

pub spec fn Roster.keeps_apart(self, a: PuppyId, b: PuppyId) -> Bool {
  a != b
    and (@puppies[a].lives_alone()
      or @puppies[b].lives_alone()
      or @keep_apart.any(group => group.has(@puppies[a].name) and group.has(@puppies[b].name)))
}

// Returns the puppies that mustn't share a home with this one.
pub fn Roster.apart_from(self, puppy: PuppyId) -> List<PuppyId> {
  require puppy < @puppies.size
  claim every other in 0..@puppies.size { result.has(other) == @keeps_apart(puppy, other) }

  lives_alone = @puppies[puppy].lives_alone()
  groups = @keep_apart.filter(group => group.has(@puppies[puppy].name))
  var others = List<PuppyId>()
  for id, other in @puppies {
    if id == puppy { continue }
    if lives_alone or other.lives_alone() or groups.any(group => group.has(other.name)) {
      others.push(id)
    }
  }

  others
}

// The host raises a puppy that must be kept apart from this guest.
pub spec fn Roster.is_barred(self, guest: PuppyId, host_name: Text) -> Bool {
  any id, own in @puppies { own.raised_by == host_name and @keeps_apart(guest, id) }
}
