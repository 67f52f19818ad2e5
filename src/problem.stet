// What planning needs to know: the roster as numbers, with the old module's word on suitability.
import bitset { BitSet }
import ./keeping_apart { is_barred, keeps_apart, lives_alone }
import ./moves { is_uncovered }
import ./nights { Night, Span }
import ./old_module { OldModule }
import ./roster { HostId, Limit, PuppyId, Roster }
import ./rules { Route, host_on, obeys_rules }
import ./trips { holidays_of, is_free, trips_of }

pub type AbsenceId = Size

pub data Home { limit: Limit, free: List<Span> }

pub data Absence {
  puppy: PuppyId,
  span: Span,
  // Each suitable host is in one of these. It's barred if it raises a puppy in `apart_from`.
  allowed_hosts: List<HostId>,
  barred_hosts: List<HostId>,
  apart_from: BitSet,  // Of PuppyIds. It may have most of the school, and every search asks it.
  lives_alone: Bool,   // Its puppy can't live with dogs, so it's kept apart from every other.
}

// There's a home for each of the roster's hosts and an absence for each trip, in the same order.
pub type Problem {
  pub readonly homes: List<Home>,
  pub readonly absences: List<Absence>,
  // For each absence, the agreed beds that every plan must keep.
  pub readonly standing: List<Route>,
  pub readonly has_standing: Bool,
}
  claim every absence in @absences {
    every host in absence.allowed_hosts { host < @homes.size }
      and every host in absence.barred_hosts { host < @homes.size }
  }

  // Keeping apart goes both ways, and no puppy is kept from itself.
  claim every a in @absences {
    not a.apart_from.has(a.puppy)
      and every b in @absences { a.apart_from.has(b.puppy) == b.apart_from.has(a.puppy) }
  }

  claim every a in @absences {
    every b in @absences {
      if a.lives_alone and not b.lives_alone { a.apart_from.has(b.puppy) }
    }
  }

  claim @standing.size == @absences.size and every id, absence in @absences {
    @standing[id].size == absence.span.last - absence.span.first + 1
  }

  claim every route in @standing {
    every bed in route {
      if bed is some(host) { host < @homes.size }
    }
  }

  claim @has_standing == @standing.any(route => route.any(bed => bed is not none))

// The problem says just what the roster does, apart from suitability.
pub spec fn Problem.describes(self, school: Roster) -> Bool {
  @has_hosts_of(school)
    and @has_nights_away_of(school)
    and @has_pairs_to_part_of(school)
    and @has_raisers_of(school)
}

spec fn Problem.has_hosts_of(self, school: Roster) -> Bool {
  @homes.size == school.hosts.size and every id, host in school.hosts {
    @homes[id].limit == host.limit and every night: Int {
      @homes[id].free.any(span => span.has(night)) == is_free(school, host, night)
    }
  }
}

// No night is lost or added, and two absences of one puppy have a night at home between them.
spec fn Problem.has_nights_away_of(self, school: Roster) -> Bool {
  every absence in @absences { absence.puppy < school.puppies.size }
    and every id, puppy in school.puppies {
      every night: Int {
        @absences.any(absence => absence.puppy == id and absence.span.has(night))
          == puppy.is_away(night)
      }
    }
    and every later, b in @absences {
      every earlier, a in @absences {
        if earlier < later and a.puppy == b.puppy { a.span.last + 1 < b.span.first }
      }
    }
}

// This covers both `keep_apart` groups and puppies that can't live with dogs.
spec fn Problem.has_pairs_to_part_of(self, school: Roster) -> Bool {
  every absence in @absences {
    absence.puppy < school.puppies.size and every other in 0..school.puppies.size {
      absence.apart_from.has(other) == keeps_apart(school, absence.puppy, other)
    }
  }
}

spec fn Problem.has_raisers_of(self, school: Roster) -> Bool {
  every absence in @absences {
    absence.puppy < school.puppies.size and every id, host in school.hosts {
      if is_barred(school, absence.puppy, host.name) {
        not absence.allowed_hosts.has(id)
      } else {
        not absence.barred_hosts.has(id)
      }
    }
  }
}

pub fn Problem.from_roster(school: Roster) -> Problem {
  claim result.describes(school)
  claim every route in result.standing { is_uncovered(route) }

  // Each absence gets the hosts that the old module passed for that puppy on those dates.
  claim any OldModule.suitable_hosts(asked, trips) returned passed {
    asked == school
      and trips.size == result.absences.size
      and every id, absence in result.absences {
        trips[id].puppy == absence.puppy
          and trips[id].dates.span() == absence.span
          and absence.allowed_hosts == passed[id].filter(host => not absence.barred_hosts.has(host))
          and every host in absence.barred_hosts { passed[id].has(host) }
      }
  }

  holidays = holidays_of(school)
  homes = school.hosts.map(host => Home {
    limit: host.limit,
    free: nights.without(host.free.map(dates => dates.span()), holidays.get(host.name) else []),
  })

  trips = trips_of(school)
  suitable_hosts = OldModule.suitable_hosts(school, trips)
  absences = List.filled_by(trips.size, id => {
    apart_from = keeping_apart.apart_from(school, trips[id].puppy)
    barred_hosts = barred_among(school, suitable_hosts[id], apart_from)
    var allowed_hosts = suitable_hosts[id]
    allowed_hosts.retain(host => not barred_hosts.has(host))
    Absence {
      puppy: trips[id].puppy,
      span: trips[id].dates.span(),
      allowed_hosts,
      barred_hosts,
      apart_from: BitSet.of(apart_from),
      lives_alone: lives_alone(school.puppies[trips[id].puppy]),
    }
  })

  Problem { homes, absences, standing: absences.map(uncovered_route), has_standing: false }
}

// Those of `hosts` that raise a puppy in `apart_from`. No night with them would do, since either
// that puppy is at home or they're on holiday.
fn barred_among(school: Roster, hosts: [HostId], apart_from: [PuppyId]) -> List<HostId> {
  claim every host: HostId {
    result.has(host)
      == (hosts.has(host) and any id in apart_from {
        id < school.puppies.size
          and host < school.hosts.size
          and school.puppies[id].raised_by == school.hosts[host].name
      })
  }

  raisers = Set.of(apart_from.filter_map(id => school.puppies[id].raised_by))
  if raisers.is_empty() { return [] }
  hosts.filter(id => raisers.has(school.hosts[id].name))
}

pub fn Absence.is_suitable(self, host: HostId) -> Bool {
  @allowed_hosts.has(host) or @barred_hosts.has(host)
}

pub fn uncovered_route(absence: Absence) -> Route { List.filled(absence.span.night_count(), none) }

// Makes every bed in a valid plan a standing one.
pub fn Problem.set_standing(edit self, take routes: List<Route>) {
  proved require obeys_rules(self, routes)
  claim @standing == old routes and @homes == old @homes and identical(@absences, old @absences)

  @has_standing = routes.any(route => route.any(bed => bed is not none))
  @standing = routes
}

pub fn Problem.is_standing(self, id: AbsenceId, night: Night) -> Bool {
  claim never panics
  claim result == (host_on(self, @standing, id, night) is not none)

  // The search's inner loop asks this, and the first test usually saves it the lookup.
  if not @has_standing { return false }
  absence = @absences.get(id) else return false
  absence.span.has(night) and @standing[id][night - absence.span.first] is not none
}

pub fn Home.is_free(self, night: Int) -> Bool { @free.any(span => span.has(night)) }

pub fn Home.limit_on(self, night: Int) -> Limit {
  if @is_free(night) { @limit } else { 0 }
}

// Whether the puppies of two absences have to be kept apart.
pub spec fn Problem.are_apart(self, a: Int, b: Int) -> Bool {
  @absences.get(a) is some(first)
    and @absences.get(b) is some(second)
    and first.apart_from.has(second.puppy)
}

pub fn Problem.must_part(self, a: AbsenceId, b: AbsenceId) -> Bool {
  claim result == @are_apart(a, b)

  @absences[a].apart_from.has(@absences[b].puppy)
}

pub fn Problem.lives_alone(self, id: AbsenceId) -> Bool { @absences[id].lives_alone }

pub spec fn Problem.is_away(self, id: Int, night: Int) -> Bool {
  @absences.get(id) is some(absence) and absence.span.has(night)
}

pub fn Problem.absences_of(self, puppy: PuppyId) -> List<AbsenceId> {
  claim every id in result { id < @absences.size }
  claim every id, absence in @absences { result.has(id) == (absence.puppy == puppy) }

  var ids = List<AbsenceId>()
  for id, absence in @absences {
    if absence.puppy == puppy { ids.push(id) }
  }

  ids
}

// Which of the first `count` absences have this night.
pub spec fn Problem.away_on(self, night: Int, count: Int) -> [Int] {
  range_list(0, count).filter(id => @is_away(id, night))
}

// Has only the nights on which some puppy is away.
pub fn Problem.absences_by_night(self) -> Map<Night, List<AbsenceId>> {
  claim every night: Night {
    (result.get(night) else []) == @away_on(night, @absences.size)
  }

  var away = Map<Night, List<AbsenceId>>()
  for id, absence in @absences {
    invariant every night: Night { (away.get(night) else []) == @away_on(night, id) }

    for night in absence.span.first..absence.span.last + 1 {
      invariant every other: Night {
        (away.get(other) else []) == @away_on(other, id + Int(absence.span.first <= other < night))
      }

      away.get_or_insert(night, []).push(id)
    }
  }

  away
}
