// One night of a plan. The rules tie no night to another, so each can be rearranged by itself.
import ./moves { stands }
import ./nights { Night }
import ./problem { AbsenceId, Problem }
import ./roster { HostId }
import ./rules { Route, accounts_for_every_night, host_on, keeps_standing_nights, obeys_rules }

// A standing bed was agreed with its host, so its puppy can't be moved.
pub data Bed { absence: AbsenceId, host: HostId?, is_standing: Bool = false }

pub fn covered(beds: [Bed]) -> Size { beds.count(bed => bed.host is not none) }

// The positions of each home's beds, in order.
pub fn guests_by_home(beds: [Bed], home_count: Size) -> List<List<Size>> {
  proved require have_known_hosts(beds, home_count)
  claim result.size == home_count and are_guests_of(result, beds)

  var guests = List.filled(home_count, List<Size>())
  for at, bed in beds {
    if bed.host is some(host) { guests[host].push(at) }
  }

  guests
}

// Each home's list has the positions of just its beds.
pub spec fn are_guests_of(guests: [List<Size>], beds: [Bed]) -> Bool {
  every host, here in guests {
    here.size == guest_count(beds, host)
      and every guest in here { guest < beds.size and beds[guest].host == host }
  }
    and every at, bed in beds {
      if bed.host is some(host) { host < guests.size and guests[host].has(at) }
    }
}

pub spec fn have_known_absences(problem: Problem, beds: [Bed]) -> Bool {
  every bed in beds { bed.absence < problem.absences.size }
}

pub spec fn have_known_hosts(beds: [Bed], home_count: Int) -> Bool {
  every bed in beds {
    if bed.host is some(host) { host < home_count }
  }
}

// The rules of a plan, for one night.
pub spec fn obeys_rules_on(problem: Problem, night: Int, beds: [Bed]) -> Bool {
  are_within_limits(problem, limits_on(problem, night), beds) and have_no_clash(problem, beds)
}

pub spec fn limits_on(problem: Problem, night: Int) -> [Int] {
  problem.homes.map(home => if home.free.any(span => span.has(night)) { home.limit } else { 0 })
}

pub spec fn are_within_limits(problem: Problem, limits: [Int], beds: [Bed]) -> Bool {
  every bed in beds {
    bed.absence < problem.absences.size
      and if bed.host is some(host) { suits(problem, bed.absence, host) }
  } and every host, limit in limits { guest_count(beds, host) <= limit }
}

pub spec fn suits(problem: Problem, absence: AbsenceId, host: Int) -> Bool {
  problem.absences.get(absence) is some(found)
    and any suitable in found.allowed_hosts { suitable == host }
}

pub spec fn guest_count(beds: [Bed], host: Int) -> Int {
  beds.count(bed => bed.host is some(taken) and taken == host)
}

pub spec fn have_no_clash(problem: Problem, beds: [Bed]) -> Bool {
  every a in beds {
    every b in beds {
      if a.host is not none and a.host == b.host { not problem.are_apart(a.absence, b.absence) }
    }
  }
}

// Both have the same puppies, and the same standing beds.
pub spec fn is_rearrangement(a: [Bed], b: [Bed]) -> Bool {
  a.size == b.size and every at in 0..a.size {
    a[at].absence == b[at].absence
      and a[at].is_standing == b[at].is_standing
      and if b[at].is_standing { a[at].host == b[at].host }
  }
}

pub spec fn covered_count(beds: [Bed]) -> Int { beds.count(bed => bed.host is not none) }

// No rearrangement that obeys the rules covers more puppies.
pub spec fn is_fullest_on(problem: Problem, night: Int, beds: [Bed]) -> Bool {
  every other: List<Bed> {
    if is_rearrangement(other, beds) and obeys_rules_on(problem, night, other) {
      covered_count(other) <= covered_count(beds)
    }
  }
}

// The beds are the plan's for that night, with one for each puppy that's away.
pub spec fn are_night_of(problem: Problem, routes: [Route], night: Int, beds: [Bed]) -> Bool {
  away = problem.away_on(night, problem.absences.size)
  beds.size == away.size and every at, bed in beds {
    bed.absence == away[at]
      and bed.host == host_on(problem, routes, bed.absence, night)
      and bed.is_standing == stands(problem, bed.absence, night)
  }
}

pub spec fn differ_only_on(problem: Problem, a: [Route], b: [Route], night: Int) -> Bool {
  every id in 0..problem.absences.size {
    every other: Int {
      other == night or host_on(problem, a, id, other) == host_on(problem, b, id, other)
    }
  }
}

pub proof fn each_night_obeys_rules(problem: Problem, routes: [Route], night: Night, beds: [Bed]) {
  require obeys_rules(problem, routes), are_night_of(problem, routes, night, beds)
  claim obeys_rules_on(problem, night, beds)

  guests_are_the_same(problem, routes, night, beds)
}

pub proof fn rearranging_is_safe(
  problem: Problem,
  before: [Route],
  after: [Route],
  night: Night,
  beds: [Bed],
) {
  require obeys_rules(problem, before), accounts_for_every_night(problem, after)
  require differ_only_on(problem, after, before, night), keeps_standing_nights(problem, after)
  require are_night_of(problem, after, night, beds), obeys_rules_on(problem, night, beds)
  claim obeys_rules(problem, after)

  guests_are_the_same(problem, after, night, beds)
}

proof fn guests_are_the_same(problem: Problem, routes: [Route], night: Night, beds: [Bed]) {
  require accounts_for_every_night(problem, routes), are_night_of(problem, routes, night, beds)
  claim every host: HostId {
    guest_count(beds, host) == rules.guest_count(problem, routes, host, night)
  } by {
    away = problem.away_on(night, routes.size)
    prove beds.map(bed => bed.host) == away.map(id => host_on(problem, routes, id, night))
    prove guest_count(beds, host) == beds.map(bed => bed.host).count(place => place == host)
    prove guest_count(beds, host) == away.count(id => host_on(problem, routes, id, night) == host)
  }

  claim every id in 0..routes.size {
    if host_on(problem, routes, id, night) is some(host) {
      any bed in beds { bed.absence == id and bed.host == host }
    }
  }
}
