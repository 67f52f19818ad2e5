// What holds of a chain while it's being replanned.
part of replan

// The chain has each absence that has changed since `start`, once, with the route that it had.
spec fn can_undo(chain: [Lifted], routes: [Route], start: [Route]) -> Bool {
  routes.size == start.size
    and every at, lifted in chain {
      lifted.id < start.size
        and lifted.old_route == start[lifted.id]
        and every earlier in 0..at { chain[earlier].id != lifted.id }
    }
    and every id, route in routes { route == start[id] or chain.any(lifted => lifted.id == id) }
}

// The absences that haven't been placed yet have only their standing beds.
spec fn are_waiting(chain: [Lifted], placed: Int, draft: Board) -> Bool {
  every at, lifted in chain {
    at < placed
      or (lifted.id < draft.routes.size
        and draft.routes[lifted.id] == draft.problem.standing[lifted.id])
  }
}

// All that has changed is that more absences were lifted, and added to the chain.
spec fn has_only_lifted(chain: [Lifted], draft: Board, old_chain: [Lifted], before: Board) -> Bool {
  identical(draft.problem, before.problem)
    and keeps_standing_nights(draft.problem, draft.routes)
    and old_chain.is_prefix_of(chain)
    and is_part_of(draft.problem, draft.routes, before.routes)
    and are_waiting(chain, old_chain.size, draft)
    and every at in old_chain.size..chain.size {
      before.routes.get(chain[at].id) == chain[at].old_route
        and every earlier in 0..at { chain[earlier].id != chain[at].id }
    }
    and every id, route in draft.routes {
      route == before.routes[id] or any at in old_chain.size..chain.size { chain[at].id == id }
    }
}

// The home could take the absence if every guest left that isn't standing or in the chain.
spec fn can_clear(
  chain: [Lifted],
  problem: Problem,
  routes: [Route],
  id: AbsenceId,
  night: Int,
  host: HostId,
) -> Bool {
  could_take(problem, routes, id, night, host, guest => not chain.any(lifted => lifted.id == guest))
}

// The route keeps its standing beds. Each of the others is in an allowed home, and can be cleared.
spec fn fits_around(
  chain: [Lifted],
  problem: Problem,
  routes: [Route],
  id: AbsenceId,
  route: Route,
) -> Bool {
  absence = problem.absences.get(id) else return false
  route.size == absence.span.last - absence.span.first + 1 and every offset, bed in route {
    if problem.standing[id][offset] is some(agreed) {
      bed == agreed
    } else if bed is some(host) {
      absence.allowed_hosts.has(host)
        and can_clear(chain, problem, routes, id, absence.span.first + offset, host)
    }
  }
}

// The whole plan's score changes by just as much as the chain's.
proof fn only_the_chain_counts(chain: [Lifted], routes: [Route], start: [Route]) {
  require can_undo(chain, routes, start)
  claim uncovered_nights(routes) - uncovered_nights(start)
    == uncovered_nights(chain.map(lifted => routes[lifted.id]))
      - uncovered_nights(chain.map(lifted => lifted.old_route))
  claim handovers(routes) - handovers(start)
    == handovers(chain.map(lifted => routes[lifted.id]))
      - handovers(chain.map(lifted => lifted.old_route))

  if chain.last() is some(last) {
    rest = chain[..chain.size - 1]
    undone = routes.with_item_at(last.id, last.old_route)
    only_the_chain_counts(rest, undone, start)
    prove chain.map(lifted => routes[lifted.id])
      == rest.map(lifted => undone[lifted.id]) + [routes[last.id]]
    prove chain.map(lifted => lifted.old_route)
      == rest.map(lifted => lifted.old_route) + [last.old_route]
  } else {
    prove routes == start
  }
}
