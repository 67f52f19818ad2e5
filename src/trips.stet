// When each puppy is away, and so when the hosts who raise them are on holiday.
import ./nights { Dates, Span }
import ./roster { Host, Puppy, PuppyId, Roster }

// An unbroken run of nights for which a puppy's raiser is away.
pub data Trip { puppy: PuppyId, dates: Dates }

// Returns the trips in order of their first nights. A puppy's entries that overlap or touch make
// one trip, so it never needs two beds on one night.
pub fn trips_of(school: Roster) -> List<Trip> {
  // Each puppy's trips have just the nights that it's away.
  claim every trip in result { trip.puppy < school.puppies.size }
  claim every id, puppy in school.puppies {
    every night: Int {
      result.any(trip => trip.puppy == id and trip.dates.has(night)) == puppy.is_away(night)
    }
  }

  claim every later in 0..result.size {
    every earlier in 0..later { are_separate(result[earlier], result[later]) }
  }

  claim every later in 0..result.size {
    every earlier in 0..later {
      result[earlier].dates.first_night.day_number() <= result[later].dates.first_night.day_number()
    }
  }

  var trips = List<Trip>()
  for id, puppy in school.puppies {
    invariant every trip in trips { trip.puppy < id }

    trips.append(trips_of_puppy(puppy, id))
  }

  trips.sorted_by(trip => trip.dates.first_night.day_number())
}

fn trips_of_puppy(puppy: Puppy, id: PuppyId) -> List<Trip> {
  claim every trip in result { trip.puppy == id }
  claim every night: Int {
    result.any(trip => trip.dates.has(night)) == puppy.is_away(night)
  }

  claim every later in 0..result.size {
    every earlier in 0..later { are_separate(result[earlier], result[later]) }
  }

  spans = nights.merged(puppy.away.map(dates => dates.span()))
  spans.map(span => Trip { puppy: id, dates: span.dates() })
}

// Two trips are for different puppies, or have a night at home between them.
pub spec fn are_separate(a: Trip, b: Trip) -> Bool {
  a.puppy != b.puppy
    or a.dates.last_night.day_number() + 1 < b.dates.first_night.day_number()
    or b.dates.last_night.day_number() + 1 < a.dates.first_night.day_number()
}

// A host is on holiday whenever a puppy that they raise is away.
pub spec fn is_on_holiday(school: Roster, host_name: Text, night: Int) -> Bool {
  school.puppies.any(puppy => puppy.raised_by == host_name and puppy.is_away(night))
}

pub spec fn is_free(school: Roster, host: Host, night: Int) -> Bool {
  host.free.any(dates => dates.has(night)) and not is_on_holiday(school, host.name, night)
}

// Returns each raiser's holidays, by the host's name.
pub fn holidays_of(school: Roster) -> Map<Text, List<Span>> {
  claim every name: Text, night: Int {
    (result.get(name) else []).any(span => span.has(night)) == is_on_holiday(school, name, night)
  }

  var holidays = Map<Text, List<Span>>()
  for id, puppy in school.puppies {
    invariant every name: Text, night: Int {
      (holidays.get(name) else []).any(span => span.has(night))
        == school.puppies[..id].any(own => own.raised_by == name and own.is_away(night))
    }

    raiser = puppy.raised_by else continue
    holidays.get_or_insert(raiser, []).append(puppy.away.map(dates => dates.span()))
  }

  holidays
}
