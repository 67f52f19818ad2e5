// Improves a plan by replanning the puppies that compete for a home.
import random { Rng }
import ./board { Board }
import ./problem { AbsenceId, Problem }
import ./moves { can_take, could_take, fits, is_part_of, is_uncovered }
import ./rules { Route, accounts_for_every_night, obeys_rules }
import ./score { Score, handovers, is_no_worse, uncovered_nights }

// These trade time for fewer handovers.
const rounds = 200
const max_pushes = 6

// The seed is fixed, so that a roster always gets the same plan.
const seed = 1

// An absence that was taken off the board to be replanned.
type Lifted { id: AbsenceId, old_route: Route }

pub fn improve(edit draft: Board) {
  proved require obeys_rules(draft.problem, draft.routes)
  claim draft.problem == old draft.problem and obeys_rules(draft.problem, draft.routes)
  claim is_no_worse(draft.routes, old draft.routes)

  // What each absence would get if it had the homes to itself.
  ideals = List.filled_by(draft.routes.size, id => {
    Score.of_route(draft.best_route(id, draft.problem.absences[id].suitable_hosts, _ => true))
  })

  var rng = random.new(seed)
  for _ in 0..rounds {
    invariant draft.problem == old draft.problem and obeys_rules(draft.problem, draft.routes)
    invariant is_no_worse(draft.routes, old draft.routes)

    for id, ideal in ideals {
      invariant draft.problem == old draft.problem and obeys_rules(draft.problem, draft.routes)
      invariant is_no_worse(draft.routes, old draft.routes)

      if ideal.is_better_than(Score.of_route(draft.routes[id])) {
        try_chain(edit draft, id, edit rng)
      }
    }
  }

  settle(edit draft)
}

// Gives `first` its best path even if that pushes others out, and then replans those in turn. The
// first few of them may push too, and the rest take what's left. All of it is undone if the plan
// got worse. A tie is kept, since it may open the way for a later chain.
fn try_chain(edit draft: Board, first: AbsenceId, edit rng: Rng) {
  proved require obeys_rules(draft.problem, draft.routes)
  claim draft.problem == old draft.problem and obeys_rules(draft.problem, draft.routes)
  claim is_no_worse(draft.routes, old draft.routes)

  pushes = rng.between(1, max_pushes)

  // Each chain spares about a quarter of the guests, and `first` overlooks a fifth of its hosts.
  // Otherwise every chain would be drawn to the same few paths, and miss the compromises.
  spared_bits = rng.next() & rng.next()

  var chain = List<Lifted>(), placed = 0
  chain.push(Lifted { id: first, old_route: draft.lift(first) })
  proof moves.lifting_is_safe(draft.problem, draft.routes, old draft.routes)
  while placed < chain.size {
    invariant draft.problem == old draft.problem and obeys_rules(draft.problem, draft.routes)
    invariant 0 <= placed <= chain.size and can_undo(chain, draft.routes, old draft.routes)
    invariant are_waiting(chain, placed, draft.routes)

    id = chain[placed].id
    var hosts = copy draft.problem.absences[id].suitable_hosts
    rng.shuffle(edit hosts)
    if id == first { hosts.retain(_ => rng.chance(0.8)) }

    route = draft.best_route(id, hosts, guest => {
      is_spared = ((spared_bits >> (guest % 64)) & 1) == 1
      placed < pushes and not is_spared and not is_in(chain, guest)
    })

    prove fits_around(chain, draft.problem, draft.routes, id, route)
    make_room(
      edit draft,
      id,
      route,
      edit chain,
      edit rng,
      proof_only(old draft.routes),
      proof_only(placed),
    )
    proof moves.placing_is_safe(draft.problem, draft.routes, id, route)
    draft.set_route(id, route)
    placed += 1
  }

  before = Score.of_routes(chain.map(lifted => lifted.old_route))
  after = Score.of_routes(chain.map(lifted => draft.routes[lifted.id]))
  proof only_the_chain_counts(chain, draft.routes, old draft.routes)
  if before.is_better_than(after) { undo(edit draft, chain, proof_only(old draft.routes)) }
}

fn undo(edit draft: Board, chain: [Lifted], start: ProofOnly<List<Route>>) {
  proved require can_undo(chain, draft.routes, start)
    and accounts_for_every_night(draft.problem, start)
  claim draft.problem == old draft.problem and draft.routes == start

  for at, lifted in chain {
    invariant draft.problem == old draft.problem
    invariant every id, route in draft.routes {
      route == start[id] or any later in at..chain.size { chain[later].id == id }
    }

    draft.set_route(lifted.id, lifted.old_route)
  }
}

// The chain has each absence that has changed since `start`, once, with the route that it had.
spec fn can_undo(chain: [Lifted], routes: [Route], start: [Route]) -> Bool {
  routes.size == start.size
    and every at, lifted in chain {
      lifted.id < start.size
        and lifted.old_route == start[lifted.id]
        and every earlier in 0..at { chain[earlier].id != lifted.id }
    }
    and every id, route in routes { route == start[id] or chain.any(lifted => lifted.id == id) }
}

// The absences that haven't been placed yet have no beds.
spec fn are_waiting(chain: [Lifted], placed: Int, routes: [Route]) -> Bool {
  every at, lifted in chain {
    at < placed or (lifted.id < routes.size and is_uncovered(routes[lifted.id]))
  }
}

// The route would fit if every guest that isn't in the chain left.
spec fn fits_around(
  chain: [Lifted],
  problem: Problem,
  routes: [Route],
  id: AbsenceId,
  route: Route,
) -> Bool {
  absence = problem.absences.get(id) else return false
  route.size == absence.span.last - absence.span.first + 1 and every offset, bed in route {
    if bed is some(host) {
      absence.suitable_hosts.has(host)
        and could_take(
          problem,
          routes,
          id,
          absence.span.first + offset,
          host,
          guest => not chain.any(lifted => lifted.id == guest),
        )
    }
  }
}

// Lifts the absences that are in the way of a route, and adds them to the chain. None is lifted
// twice, so every chain ends.
fn make_room(
  edit draft: Board,
  id: AbsenceId,
  route: Route,
  edit chain: List<Lifted>,
  edit rng: Rng,
  start: ProofOnly<List<Route>>,
  placed: ProofOnly<Int>,
) {
  proved require obeys_rules(draft.problem, draft.routes)
  proved require can_undo(chain, draft.routes, start) and are_waiting(chain, placed, draft.routes)
  proved require fits_around(chain, draft.problem, draft.routes, id, route)
  claim draft.problem == old draft.problem and obeys_rules(draft.problem, draft.routes)
  claim can_undo(chain, draft.routes, start) and are_waiting(chain, placed, draft.routes)
  claim (old chain).is_prefix_of(chain) and fits(draft.problem, draft.routes, id, route)

  for offset, bed in route {
    invariant draft.problem == old draft.problem and obeys_rules(draft.problem, draft.routes)
    invariant can_undo(chain, draft.routes, start) and are_waiting(chain, placed, draft.routes)
    invariant (old chain).is_prefix_of(chain)
      and fits_around(chain, draft.problem, draft.routes, id, route)
    invariant every done in 0..offset {
      if route[done] is some(host) {
        can_take(
          draft.problem,
          draft.routes,
          id,
          draft.problem.absences[id].span.first + done,
          host,
        )
      }
    }

    host = bed else continue
    night = draft.problem.absences[id].span.first + offset
    loop {
      invariant draft.problem == old draft.problem and obeys_rules(draft.problem, draft.routes)
      invariant can_undo(chain, draft.routes, start) and are_waiting(chain, placed, draft.routes)
      invariant (old chain).is_prefix_of(chain)
        and fits_around(chain, draft.problem, draft.routes, id, route)
      invariant every done in 0..offset {
        if route[done] is some(earlier) {
          can_take(
            draft.problem,
            draft.routes,
            id,
            draft.problem.absences[id].span.first + done,
            earlier,
          )
        }
      }

      rivals = draft.rivals(id, night, host).filter(guest => not is_in(chain, guest))
      rival = rng.choice(rivals) else break
      spec before = draft.routes
      chain.push(Lifted { id: rival, old_route: draft.lift(rival) })
      proof moves.lifting_is_safe(draft.problem, draft.routes, before)
    }
  }
}

fn is_in(chain: [Lifted], id: AbsenceId) -> Bool { chain.any(lifted => lifted.id == id) }

// Replans one absence at a time, until none can do better in the beds that are spare.
fn settle(edit draft: Board) {
  proved require obeys_rules(draft.problem, draft.routes)
  claim draft.problem == old draft.problem and obeys_rules(draft.problem, draft.routes)
  claim is_no_worse(draft.routes, old draft.routes)

  var has_improved = true
  while has_improved {
    invariant draft.problem == old draft.problem and obeys_rules(draft.problem, draft.routes)
    invariant is_no_worse(draft.routes, old draft.routes)

    has_improved = false
    for id in 0..draft.routes.size {
      invariant draft.problem == old draft.problem and obeys_rules(draft.problem, draft.routes)
      invariant is_no_worse(draft.routes, old draft.routes)

      if replan_alone(edit draft, id) { has_improved = true }
    }
  }
}

// Returns whether the absence got a better route.
fn replan_alone(edit draft: Board, id: AbsenceId) -> Bool {
  proved require obeys_rules(draft.problem, draft.routes)
  claim draft.problem == old draft.problem and obeys_rules(draft.problem, draft.routes)
  claim is_no_worse(draft.routes, old draft.routes)

  old_route = draft.lift(id)
  proof moves.lifting_is_safe(draft.problem, draft.routes, old draft.routes)
  route = draft.best_route(id, draft.problem.absences[id].suitable_hosts, _ => false)
  proof moves.placing_is_safe(draft.problem, draft.routes, id, route)
  is_better = Score.of_route(route).is_better_than(Score.of_route(old_route))
  draft.set_route(id, if is_better { route } else { old_route })
  prove is_better or draft.routes == old draft.routes
  is_better
}

// The whole plan's score changes by just as much as the chain's.
proof fn only_the_chain_counts(chain: [Lifted], routes: [Route], start: [Route]) {
  require can_undo(chain, routes, start)
  claim uncovered_nights(routes) - uncovered_nights(start)
    == uncovered_nights(chain.map(lifted => routes[lifted.id]))
      - uncovered_nights(chain.map(lifted => lifted.old_route))
  claim handovers(routes) - handovers(start)
    == handovers(chain.map(lifted => routes[lifted.id]))
      - handovers(chain.map(lifted => lifted.old_route))

  if chain.last() is some(last) {
    rest = chain[..chain.size - 1]
    undone = routes.with_item_at(last.id, last.old_route)
    only_the_chain_counts(rest, undone, start)
    prove chain.map(lifted => routes[lifted.id])
      == rest.map(lifted => undone[lifted.id]) + [routes[last.id]]
    prove chain.map(lifted => lifted.old_route)
      == rest.map(lifted => lifted.old_route) + [last.old_route]
  } else {
    prove routes == start
  }
}
