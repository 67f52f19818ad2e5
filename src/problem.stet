// What planning needs to know: the roster as numbers, with the old module's word on suitability.
import ./nights { Night, Span }
import ./old_module { OldModule }
import ./roster { HostId, Limit, PuppyId, Roster }

pub type AbsenceId = Size

pub data Home { limit: Limit, free: List<Span> }

pub data Absence {
  puppy: PuppyId,
  span: Span,
  suitable_hosts: List<HostId>,
  apart_from: List<PuppyId>,
}

// There's a home for each of the roster's hosts and an absence for each trip, in the same order.
pub data Problem { homes: List<Home>, absences: List<Absence> }

pub fn Problem.from_roster(school: Roster) -> Problem {
  homes =
    school.hosts.map(host => Home { limit: host.limit, free: host.free.map(dates => dates.span()) })

  trips = school.trips()
  suitable_hosts = OldModule.suitable_hosts(school, trips)
  absences = List.filled_by(trips.size, id => Absence {
    puppy: trips[id].puppy,
    span: trips[id].dates.span(),
    suitable_hosts: suitable_hosts[id],
    apart_from: school.apart_from(trips[id].puppy),
  })

  Problem { homes, absences }
}

pub fn Home.is_free(self, night: Int) -> Bool { @free.any(span => span.has(night)) }

pub fn Home.limit_on(self, night: Int) -> Limit {
  if @is_free(night) { @limit } else { 0 }
}

// Whether the puppies of two absences have to be kept apart.
pub fn Problem.must_part(self, a: AbsenceId, b: AbsenceId) -> Bool {
  @absences[a].apart_from.has(@absences[b].puppy)
}

// Has only the nights on which some puppy is away.
pub fn Problem.absences_by_night(self) -> Map<Night, List<AbsenceId>> {
  var away = Map<Night, List<AbsenceId>>()
  for id, absence in @absences {
    for night in absence.span.first..=absence.span.last { away.get_or_insert(night, []).push(id) }
  }

  away
}
