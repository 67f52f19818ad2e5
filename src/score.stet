// How good a plan is.
import ./rules { Route }

pub data Score { uncovered_nights: Int = 0, handovers: Int = 0 }

// Going into an uncovered stretch is a handover, and so is coming out of one.
pub fn Score.of_route(route: Route) -> Score {
  claim result.uncovered_nights == route.count(bed => bed is none)
  claim result.handovers == range_list(1, route.size).count(at => route[at] != route[at - 1])

  var changes = 0
  for at in 1..route.size {
    if route[at] != route[at - 1] { changes += 1 }
  }

  Score { uncovered_nights: route.count(bed => bed is none), handovers: changes }
}

pub fn Score.of_routes(routes: [Route]) -> Score {
  claim result.uncovered_nights == uncovered_nights(routes)
  claim result.handovers == handovers(routes)

  var total = Score {}
  for route in routes {
    score = Score.of_route(route)
    total.uncovered_nights += score.uncovered_nights
    total.handovers += score.handovers
  }

  total
}

// Handovers only break a tie, so no number of them is worth an uncovered night.
pub fn Score.is_better_than(self, other: Score) -> Bool {
  (@uncovered_nights, @handovers) < (other.uncovered_nights, other.handovers)
}

pub spec fn uncovered_nights(routes: [Route]) -> Int {
  routes.sum(route => route.count(bed => bed is none))
}

pub spec fn handovers(routes: [Route]) -> Int {
  routes.sum(route => range_list(1, route.size).count(at => route[at] != route[at - 1]))
}

// `a` covers more nights than `b`, or as many with no more handovers.
pub spec fn is_no_worse(a: [Route], b: [Route]) -> Bool {
  uncovered_nights(a) < uncovered_nights(b)
    or (uncovered_nights(a) == uncovered_nights(b) and handovers(a) <= handovers(b))
}
