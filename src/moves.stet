// The small changes that a search makes to a plan, and proofs that they keep it valid.
import ./problem { AbsenceId, Problem }
import ./roster { HostId }
import ./rules {
  Route, accounts_for_every_night, guest_count, host_on, keeps_standing_nights, obeys_rules,
}

pub spec fn is_uncovered(route: Route) -> Bool {
  every bed in route { bed is none }
}

pub spec fn stands(problem: Problem, id: Int, night: Int) -> Bool {
  host_on(problem, problem.standing, id, night) is not none
}

// The home would have a bed for this absence if the guests that `can_move` left. One that's
// standing never does.
pub spec fn could_take(
  problem: Problem,
  routes: [Route],
  id: AbsenceId,
  night: Int,
  host: HostId,
  can_move: fn(Int) -> Bool,
) -> Bool {
  home = problem.homes.get(host) else return false
  staying = range_list(0, routes.size).count(
    guest => host_on(problem, routes, guest, night) == host
      and (not can_move(guest) or stands(problem, guest, night))
  )

  home.free.any(span => span.has(night))
    and staying < home.limit
    and every guest in 0..routes.size {
      if host_on(problem, routes, guest, night) == host and problem.are_apart(id, guest) {
        can_move(guest) and not stands(problem, guest, night)
      }
    }
}

// The home has a bed for this absence as things are.
pub spec fn can_take(
  problem: Problem,
  routes: [Route],
  id: AbsenceId,
  night: Int,
  host: HostId,
) -> Bool {
  home = problem.homes.get(host) else return false
  home.free.any(span => span.has(night))
    and guest_count(problem, routes, host, night) < home.limit
    and every guest in 0..routes.size {
      if host_on(problem, routes, guest, night) == host { not problem.are_apart(id, guest) }
    }
}

// The home can't take this absence until one of `rivals` leaves. They're guests that it must part
// from, or else all the guests, or else the home has room already.
pub spec fn are_rivals(
  problem: Problem,
  routes: [Route],
  id: AbsenceId,
  night: Int,
  host: HostId,
  rivals: [AbsenceId],
) -> Bool {
  (rivals.size > 0 and rivals.all(rival => problem.are_apart(id, rival)))
    or every guest in 0..routes.size {
      if host_on(problem, routes, guest, night) == host { rivals.has(guest) }
    }
    or can_take(problem, routes, id, night, host)
}

// The route keeps its standing beds, and each of the others is in an allowed home that can take it.
pub spec fn fits(problem: Problem, routes: [Route], id: AbsenceId, route: Route) -> Bool {
  absence = problem.absences.get(id) else return false
  route.size == absence.span.last - absence.span.first + 1 and every offset, bed in route {
    if problem.standing[id][offset] is some(agreed) {
      bed == agreed
    } else if bed is some(host) {
      absence.allowed_hosts.has(host)
        and can_take(problem, routes, id, absence.span.first + offset, host)
    }
  }
}

// `fewer` has some of the beds that `routes` has, and no others.
pub spec fn is_part_of(problem: Problem, fewer: [Route], routes: [Route]) -> Bool {
  fewer.size == routes.size and every id in 0..routes.size {
    every night: Int {
      if host_on(problem, fewer, id, night) is some(host) {
        host_on(problem, routes, id, night) == host
      }
    }
  }
}

pub proof fn lifting_is_safe(problem: Problem, fewer: [Route], routes: [Route]) {
  require obeys_rules(problem, routes), accounts_for_every_night(problem, fewer)
  require is_part_of(problem, fewer, routes), keeps_standing_nights(problem, fewer)
  claim obeys_rules(problem, fewer)
}

pub proof fn placing_is_safe(problem: Problem, routes: [Route], id: AbsenceId, route: Route) {
  require obeys_rules(problem, routes), fits(problem, routes, id, route)
  claim obeys_rules(problem, routes.with_item_at(id, route))
}

pub proof fn one_more_bed_is_safe(
  problem: Problem,
  routes: [Route],
  id: AbsenceId,
  night: Int,
  host: HostId,
) {
  require obeys_rules(problem, routes), problem.is_away(id, night), not stands(problem, id, night)
  require problem.absences[id].allowed_hosts.has(host), can_take(problem, routes, id, night, host)
  claim obeys_rules(
    problem,
    routes.with_item_at(id, routes[id].with_item_at(night - problem.absences[id].span.first, host)),
  )
}

// A list that has every id that passes a test has at least that many.
pub proof fn list_counts_ids(ids: [Size], count: Int, is_wanted: fn(Int) -> Bool) {
  require every id in 0..count {
    if is_wanted(id) { ids.has(id) }
  }

  claim range_list(0, count).count(is_wanted) <= ids.count(id => is_wanted(id))

  pigeonhole(range_list(0, count).filter(is_wanted), id => id, ids.filter(id => is_wanted(id)))
}

pub proof fn list_counts_guests(
  problem: Problem,
  routes: [Route],
  host: HostId,
  night: Int,
  guests: [AbsenceId],
) {
  require guests.all_distinct(guest => guest), routes.size == problem.absences.size
  require every id: AbsenceId {
    guests.has(id) == (host_on(problem, routes, id, night) == host)
  }

  claim guests.size == guest_count(problem, routes, host, night)

  here = range_list(0, routes.size).filter(id => host_on(problem, routes, id, night) == host)
  prove every guest in guests {
    guest < routes.size and range_list(0, routes.size)[guest] == guest
  }

  pigeonhole(guests, id => id, here)
  pigeonhole(here, id => id, guests)
}
