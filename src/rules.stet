// The rules that any plan has to obey, and a check that's proved to enforce exactly those.
import ./problem { AbsenceId, Problem }
import ./roster { HostId, Roster }
import ./trips { is_free }

// Where a puppy sleeps on each night of one absence. An uncovered night is none.
pub type Route = List<HostId?>

pub spec fn obeys_rules(problem: Problem, routes: [Route]) -> Bool {
  accounts_for_every_night(problem, routes)
    and uses_allowed_free_homes(problem, routes)
    and stays_within_limits(problem, routes)
    and keeps_puppies_apart(problem, routes)
    and keeps_standing_nights(problem, routes)
}

pub spec fn accounts_for_every_night(problem: Problem, routes: [Route]) -> Bool {
  routes.size == problem.absences.size and every id, absence in problem.absences {
    routes[id].size == absence.span.last - absence.span.first + 1
  }
}

spec fn uses_allowed_free_homes(problem: Problem, routes: [Route]) -> Bool {
  every id, absence in problem.absences {
    every night: Int {
      if host_on(problem, routes, id, night) is some(host) {
        absence.allowed_hosts.has(host)
          and host < problem.homes.size
          and problem.homes[host].free.any(span => span.first <= night <= span.last)
      }
    }
  }
}

spec fn stays_within_limits(problem: Problem, routes: [Route]) -> Bool {
  every host, home in problem.homes {
    every night: Int { guest_count(problem, routes, host, night) <= home.limit }
  }
}

spec fn keeps_puppies_apart(problem: Problem, routes: [Route]) -> Bool {
  every id, absence in problem.absences {
    every other_id, other in problem.absences {
      every night: Int {
        if absence.apart_from.has(other.puppy)
            and host_on(problem, routes, id, night) is some(host) {
          host_on(problem, routes, other_id, night) != host
        }
      }
    }
  }
}

pub spec fn keeps_standing_nights(problem: Problem, routes: [Route]) -> Bool {
  every id in 0..problem.absences.size {
    every night: Int {
      if host_on(problem, problem.standing, id, night) is some(host) {
        host_on(problem, routes, id, night) == host
      }
    }
  }
}

pub spec fn guest_count(problem: Problem, routes: [Route], host: HostId, night: Int) -> Int {
  range_list(0, routes.size).count(id => host_on(problem, routes, id, night) == host)
}

pub spec fn host_on(problem: Problem, routes: [Route], id: Int, night: Int) -> HostId? {
  absence = try problem.absences.get(id)
  route = try routes.get(id)
  try route.get(night - absence.span.first)
}

pub fn is_valid(problem: Problem, routes: [Route]) -> Bool {
  claim result == obeys_rules(problem, routes)

  if routes.size != problem.absences.size { return false }
  for id, absence in problem.absences {
    if routes[id].size != absence.span.night_count() { return false }
  }

  for id in 0..routes.size {
    if not is_valid_route(problem, routes, id) { return false }
  }

  true
}

// The rules as they apply to one puppy on one night, which is how the check goes about them.
spec fn bed_obeys_rules(problem: Problem, routes: [Route], id: AbsenceId, night: Int) -> Bool {
  bed = host_on(problem, routes, id, night)
  if host_on(problem, problem.standing, id, night) is some(agreed) and bed != agreed {
    return false
  }

  host = bed else return true
  home = problem.homes.get(host) else return false
  absence = problem.absences[id]
  absence.allowed_hosts.has(host)
    and home.free.any(span => span.first <= night <= span.last)
    and guest_count(problem, routes, host, night) <= home.limit
    and every other_id, other in problem.absences {
      if host_on(problem, routes, other_id, night) == host {
        not absence.apart_from.has(other.puppy)
      }
    }
}

fn is_valid_route(problem: Problem, routes: [Route], id: AbsenceId) -> Bool {
  proved require accounts_for_every_night(problem, routes) and id < routes.size
  claim result == every night: Int { bed_obeys_rules(problem, routes, id, night) }

  span = problem.absences[id].span
  for night in span.first..span.last + 1 {
    if not is_valid_bed(problem, routes, id, night) { return false }
  }

  true
}

fn is_valid_bed(problem: Problem, routes: [Route], id: AbsenceId, night: Int) -> Bool {
  proved require accounts_for_every_night(problem, routes) and id < routes.size
  proved require problem.absences[id].span.has(night)
  claim result == bed_obeys_rules(problem, routes, id, night)

  absence = problem.absences[id]
  offset = night - absence.span.first
  if problem.standing[id][offset] is some(agreed) and routes[id][offset] != agreed { return false }
  host = routes[id][offset] else return true
  home = problem.homes.get(host) else return false
  if not absence.allowed_hosts.has(host) or not home.is_free(night) { return false }

  var guests = 0
  for other_id, other in problem.absences {
    invariant guests
      == range_list(0, other_id).count(each => host_on(problem, routes, each, night) == host)

    if other.span.has(night) and routes[other_id][night - other.span.first] == host {
      if absence.apart_from.has(other.puppy) { return false }
      guests += 1
    }
  }

  guests <= home.limit
}

// What the rules mean for the school, in the roster's own terms.
pub proof fn rules_hold_for_the_roster(
  school: Roster,
  problem: Problem,
  routes: [Route],
  night: Int,
) {
  require problem.describes(school), obeys_rules(problem, routes)

  // A puppy has one entry in the plan if it's away that night, and none if it's at home.
  claim every id, puppy in school.puppies {
    problem.absences.count(absence => absence.puppy == id and absence.span.has(night))
      == Int(puppy.is_away(night))
  }

  // A host has no guests unless it's free, and never more than its limit.
  claim every id, host in school.hosts {
    guest_count(problem, routes, id, night)
      <= if is_free(school, host, night) { host.limit } else { 0 }
  }

  // No puppy is sent to an empty house: its host's own puppies are all at home.
  claim every id in 0..problem.absences.size {
    if host_on(problem, routes, id, night) is some(host) {
      every own in school.puppies {
        if own.raised_by == school.hosts[host].name { not own.is_away(night) }
      }
    }
  }

  // A guest is in no group with a puppy that lives there.
  claim every id, guest in problem.absences {
    if host_on(problem, routes, id, night) is some(host) {
      every own in school.puppies {
        if own.raised_by == school.hosts[host].name {
          not school.keep_apart.any(group => {
            group.has(school.puppies[guest.puppy].name) and group.has(own.name)
          })
        }
      }
    }
  }

  // Two guests that share a home are in no group together.
  claim every a, first in problem.absences {
    every b, second in problem.absences {
      if a != b
          and host_on(problem, routes, a, night) is some(host)
          and host_on(problem, routes, b, night) == host {
        not school.keep_apart.any(group => {
          group.has(school.puppies[first.puppy].name)
            and group.has(school.puppies[second.puppy].name)
        })
      }
    }
  }

  // A puppy that can't live with dogs is never one of two guests.
  claim every a, guest in problem.absences {
    every b in 0..problem.absences.size {
      if a != b
          and host_on(problem, routes, a, night) is some(host)
          and host_on(problem, routes, b, night) == host {
        not school.puppies[guest.puppy].cannot_live_with.has(:dogs)
      }
    }
  }

  // If a guest joins a host's own puppy, both can live with dogs.
  claim every id, guest in problem.absences {
    if host_on(problem, routes, id, night) is some(host) {
      every own in school.puppies {
        if own.raised_by == school.hosts[host].name {
          not own.cannot_live_with.has(:dogs)
            and not school.puppies[guest.puppy].cannot_live_with.has(:dogs)
        }
      }
    }
  }
}
