// What "No plan can cover more nights" means, and why it's enough to fill each night by itself.
import ./nights { Night }
import ./one_night { Bed, are_night_of, covered_count, is_fullest_on, is_rearrangement }
import ./problem { Problem }
import ./rules { Route, accounts_for_every_night, host_on, obeys_rules }
import ./score { uncovered_nights }

// No plan that obeys the rules has fewer uncovered nights.
pub spec fn covers_most_nights(problem: Problem, routes: [Route]) -> Bool {
  every other: List<Route> {
    if obeys_rules(problem, other) { uncovered_nights(routes) <= uncovered_nights(other) }
  }
}

// No plan that obeys the rules covers more puppies on this night.
pub spec fn covers_most_on(problem: Problem, routes: [Route], night: Int) -> Bool {
  every other: List<Route> {
    if obeys_rules(problem, other) {
      covered_on(problem, other, night) <= covered_on(problem, routes, night)
    }
  }
}

pub spec fn covered_on(problem: Problem, routes: [Route], night: Int) -> Int {
  range_list(0, problem.absences.size).count(id => host_on(problem, routes, id, night) is not none)
}

pub proof fn fullest_beds_cover_most(problem: Problem, routes: [Route], night: Night, beds: [Bed]) {
  require obeys_rules(problem, routes), are_night_of(problem, routes, night, beds)
  require is_fullest_on(problem, night, beds)
  claim covers_most_on(problem, routes, night)

  beds_count_the_covered(problem, routes, night, beds)
  prove every other: List<Route> {
    if obeys_rules(problem, other) { covered_on(problem, other, night) <= covered_count(beds) }
  } by {
    rival = beds.map(bed => Bed { ..bed, host: host_on(problem, other, bed.absence, night) })
    one_night.each_night_obeys_rules(problem, other, night, rival)
    prove every bed in beds {
      if bed.is_standing { host_on(problem, other, bed.absence, night) == bed.host }
    }
  }
}

proof fn beds_count_the_covered(problem: Problem, routes: [Route], night: Night, beds: [Bed]) {
  require accounts_for_every_night(problem, routes), are_night_of(problem, routes, night, beds)
  claim covered_count(beds) == covered_on(problem, routes, night)

  away = problem.away_on(night, routes.size)
  prove beds.map(bed => bed.host) == away.map(id => host_on(problem, routes, id, night))
  prove covered_count(beds) == beds.map(bed => bed.host).count(place => place is not none)
  prove covered_count(beds) == away.count(id => host_on(problem, routes, id, night) is not none)
}

pub proof fn full_nights_make_a_full_plan(problem: Problem, routes: [Route]) {
  require accounts_for_every_night(problem, routes)
  require every night: Night {
    problem.away_on(night, routes.size).size == 0 or covers_most_on(problem, routes, night)
  }

  claim covers_most_nights(problem, routes)

  prove every other: List<Route> {
    if obeys_rules(problem, other) { uncovered_nights(routes) <= uncovered_nights(other) }
  } by {
    from = problem.absences.map(absence => absence.span.first).min() else 0
    to = (problem.absences.map(absence => absence.span.last).max() else 0) + 1
    count_by_night(problem, routes, from, to)
    count_by_night(problem, other, from, to)
    prove every night in from..to {
      covered_on(problem, other, night) <= covered_on(problem, routes, night)
    }

    sum_le(
      range_list(from, to),
      night => covered_on(problem, other, night),
      night => covered_on(problem, routes, night),
    )
  }
}

// Counting the covered beds night by night gives the same total as absence by absence.
proof fn count_by_night(problem: Problem, routes: [Route], from: Int, to: Int) {
  require accounts_for_every_night(problem, routes)
  require every absence in problem.absences {
    from <= absence.span.first and absence.span.last < to
  }

  claim uncovered_nights(routes)
      + range_list(from, to).sum(night => covered_on(problem, routes, night))
    == problem.absences.sum(absence => absence.span.last - absence.span.first + 1)

  ids = range_list(0, routes.size)
  prove every id in ids {
    covered_in(routes.get(id) else [])
      == range_list(from, to).sum(night => Int(host_on(problem, routes, id, night) is not none))
  } by {
    count_one_route(problem, routes, id, from, to)
  }

  sum_by_rows_or_columns(
    ids,
    range_list(from, to),
    (id, night) => Int(host_on(problem, routes, id, night) is not none),
    id => covered_in(routes.get(id) else []),
    night => covered_on(problem, routes, night),
  )
  prove every route in routes {
    covered_in(route) + route.count(bed => bed is none) == route.size
  }
}

spec fn covered_in(route: Route) -> Int { route.count(bed => bed is not none) }

proof fn count_one_route(problem: Problem, routes: [Route], id: Int, from: Int, to: Int) {
  require accounts_for_every_night(problem, routes), 0 <= id < routes.size
  require from <= problem.absences[id].span.first, problem.absences[id].span.last < to
  claim range_list(from, to).count(night => host_on(problem, routes, id, night) is not none)
    == covered_in(routes[id])

  span = problem.absences[id].span
  range_list_join(from, span.first, to)
  range_list_join(span.first, span.last + 1, to)
  prove range_list(span.first, span.last + 1).map(night => host_on(problem, routes, id, night))
    == routes[id]
}
