// A plan that obeys the rules. Both methods' answers have to become one before they can be printed.
import ./nights { Span }
import ./problem { AbsenceId, Problem }
import ./roster { HostId }
import ./rules { Route }
import ./score { Score }

pub type Plan { pub readonly problem: read Problem, pub readonly routes: List<Route> }
  claim rules.obeys_rules(@problem, @routes)

// A run of nights with one host, or with none.
pub data Stay { host: HostId?, span: Span }

pub fn Plan.checked(problem: Problem, take routes: List<Route>) -> Plan? {
  claim (result is not none) == rules.obeys_rules(problem, old routes)
  claim if result is some(plan) {
    identical(plan.problem, problem) and plan.routes == old routes
  }

  if rules.is_valid(problem, routes) { Plan { problem, routes } } else { none }
}

pub fn Plan.score(self) -> Score { Score.of_routes(@routes) }

// An absence's route without its standing beds.
pub fn Plan.new_beds(self, id: AbsenceId) -> Route {
  List.filled_by(@routes[id].size, offset => {
    if @problem.standing[id][offset] is none { @routes[id][offset] } else { none }
  })
}

// Splits an absence at its handovers.
pub fn stays(span: Span, route: Route) -> List<Stay> {
  require route.size == span.night_count()

  // Each night is in exactly one stay, which has that night's host.
  claim every night in span.first..=span.last { result.any(stay => stay.span.has(night)) }
  claim every later in 0..result.size {
    every earlier in 0..later { result[earlier].span.last < result[later].span.first }
  }

  claim every stay in result {
    every night in stay.span.first..=stay.span.last {
      span.has(night) and stay.host == route[night - span.first]
    }
  }

  // Each stay after the first is a real handover, and they're the ones that the totals count.
  claim every at in 1..result.size {
    result[at].host != result[at - 1].host and result[at].span.first == result[at - 1].span.last + 1
  }

  claim result.size - 1 == Score.of_route(route).handovers

  nights.runs(span, route).map(run => Stay { host: run.value, span: run.span })
}
