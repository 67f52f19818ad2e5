// Improves a plan by replanning the puppies that compete for a home.
part proofs/replan

import random { Rng }
import ./board { Board }
import ./moves { can_take, could_take, fits, is_part_of, stands }
import ./nights { Night }
import ./problem { AbsenceId, Problem }
import ./roster { HostId }
import ./rules { Route, keeps_standing_nights, obeys_rules }
import ./score { Score, handovers, is_no_worse, uncovered_nights }

// These trade time for fewer handovers.
const rounds = 200
const max_pushes = 6

// The seed is fixed, so that a roster always gets the same plan.
const seed = 1

// An absence that was taken off the board to be replanned.
type Lifted { id: AbsenceId, old_route: Route }

// The board has a valid plan for the same problem as before, whose score is no worse.
pub spec fn is_as_good(draft: Board, before: Board) -> Bool {
  identical(draft.problem, before.problem)
    and obeys_rules(draft.problem, draft.routes)
    and is_no_worse(draft.routes, before.routes)
}

pub fn improve(edit draft: Board) {
  proved require obeys_rules(draft.problem, draft.routes)
  claim never panics except [Score.of_routes]
  claim is_as_good(draft, old draft)

  // What each absence would get if it had the homes to itself, apart from the standing beds.
  ideals = List.filled_by(draft.routes.size, id => {
    Score.of_route(draft.best_route(id, draft.problem.absences[id].allowed_hosts, _ => true))
  })

  var rng = random.new(seed)
  for _ in 0..rounds {
    for id, ideal in ideals {
      if ideal.is_better_than(Score.of_route(draft.routes[id])) {
        try_chain(edit draft, id, edit rng)
      }
    }
  }

  settle(edit draft)
}

// Gives `first` its best path even if that pushes others out, and then replans those in turn. The
// first few of them may push too, and the rest take what's left. All of it is undone if the plan
// got worse. A tie is kept, since it may open the way for a later chain.
fn try_chain(edit draft: Board, first: AbsenceId, edit rng: Rng) {
  proved require obeys_rules(draft.problem, draft.routes) and first < draft.routes.size
  claim never panics except [Score.of_routes]
  claim is_as_good(draft, old draft)

  pushes = rng.between(1, max_pushes)

  // Each chain spares about a quarter of the guests, and `first` overlooks a fifth of its hosts.
  // Otherwise every chain would be drawn to the same few paths, and miss the compromises.
  spared_bits = rng.next() & rng.next()

  var chain = List<Lifted>(), placed = 0
  chain.push(Lifted { id: first, old_route: draft.lift(first) })
  proof moves.lifting_is_safe(draft.problem, draft.routes, old draft.routes)
  while placed < chain.size {
    invariant identical(draft.problem, old draft.problem)
      and obeys_rules(draft.problem, draft.routes)
    invariant 0 <= placed <= chain.size and can_undo(chain, draft.routes, old draft.routes)
    invariant are_waiting(chain, placed, draft)

    id = chain[placed].id
    var hosts = copy draft.problem.absences[id].allowed_hosts
    rng.shuffle(edit hosts)
    if id == first { hosts.retain(_ => rng.chance(0.8)) }

    route = draft.best_route(id, hosts, guest => {
      is_spared = ((spared_bits >> (guest % 64)) & 1) == 1
      placed < pushes and not is_spared and not is_in(chain, guest)
    })

    prove fits_around(chain, draft.problem, draft.routes, id, route)
    spec crowded = draft.routes
    make_room(edit draft, id, route, edit chain, edit rng)
    proof moves.lifting_is_safe(draft.problem, draft.routes, crowded)
    proof moves.placing_is_safe(draft.problem, draft.routes, id, route)
    draft.set_route(id, route)
    placed += 1
  }

  prove every lifted in chain { lifted.id < draft.routes.size }
  before = Score.of_routes(chain.map(lifted => lifted.old_route))
  after = Score.of_routes(chain.map(lifted => draft.routes[lifted.id]))
  proof only_the_chain_counts(chain, draft.routes, old draft.routes)
  if before.is_better_than(after) { undo(edit draft, chain, proof_only(old draft.routes)) }
}

fn undo(edit draft: Board, chain: [Lifted], start: ProofOnly<List<Route>>) {
  proved require can_undo(chain, draft.routes, start) and obeys_rules(draft.problem, start)
  claim identical(draft.problem, old draft.problem) and draft.routes == start

  for lifted in chain { draft.set_route(lifted.id, lifted.old_route) }
}

// Lifts the absences that are in the way of a route, and adds them to the chain. None is lifted
// twice, so every chain ends.
fn make_room(
  edit draft: Board,
  id: AbsenceId,
  route: Route,
  edit chain: List<Lifted>,
  edit rng: Rng,
) {
  proved require keeps_standing_nights(draft.problem, draft.routes)
  proved require fits_around(chain, draft.problem, draft.routes, id, route)
  claim has_only_lifted(chain, draft, old chain, old draft)
  claim fits(draft.problem, draft.routes, id, route)

  first = draft.problem.absences[id].span.first
  for offset, bed in route {
    invariant has_only_lifted(chain, draft, old chain, old draft)
    invariant every done in 0..offset {
      if route[done] is some(host) and not stands(draft.problem, id, first + done) {
        can_take(draft.problem, draft.routes, id, first + done, host)
      }
    }

    host = bed else continue
    if draft.problem.is_standing(id, first + offset) { continue }
    clear_bed(edit draft, id, first + offset, host, edit chain, edit rng)
  }
}

fn clear_bed(
  edit draft: Board,
  id: AbsenceId,
  night: Night,
  host: HostId,
  edit chain: List<Lifted>,
  edit rng: Rng,
) {
  proved require draft.problem.is_away(id, night)
    and keeps_standing_nights(draft.problem, draft.routes)
  proved require can_clear(chain, draft.problem, draft.routes, id, night, host)
  claim has_only_lifted(chain, draft, old chain, old draft)
  claim can_take(draft.problem, draft.routes, id, night, host)

  loop {
    invariant has_only_lifted(chain, draft, old chain, old draft)
    invariant can_clear(chain, draft.problem, draft.routes, id, night, host)

    rivals = draft.rivals(id, night, host).filter(guest => {
      not is_in(chain, guest) and not draft.problem.is_standing(guest, night)
    })

    rival = rng.choice(rivals) else break
    prove not chain.any(lifted => lifted.id == rival) and rival < draft.routes.size
    chain.push(Lifted { id: rival, old_route: draft.lift(rival) })
  }
}

fn is_in(chain: [Lifted], id: AbsenceId) -> Bool { chain.any(lifted => lifted.id == id) }

// Replans one absence at a time, until none can do better in the beds that are spare.
fn settle(edit draft: Board) {
  proved require obeys_rules(draft.problem, draft.routes)
  claim is_as_good(draft, old draft)

  var has_improved = true
  while has_improved {
    invariant is_as_good(draft, old draft)

    has_improved = false
    for id in 0..draft.routes.size {
      if replan_alone(edit draft, id) { has_improved = true }
    }
  }
}

// Returns whether the absence got a better route.
fn replan_alone(edit draft: Board, id: AbsenceId) -> Bool {
  proved require obeys_rules(draft.problem, draft.routes) and id < draft.routes.size
  claim is_as_good(draft, old draft)

  old_route = draft.lift(id)
  proof moves.lifting_is_safe(draft.problem, draft.routes, old draft.routes)
  route = draft.best_route(id, draft.problem.absences[id].allowed_hosts, _ => false)
  proof moves.placing_is_safe(draft.problem, draft.routes, id, route)
  is_better = Score.of_route(route).is_better_than(Score.of_route(old_route))
  draft.set_route(id, if is_better { route } else { old_route })
  prove is_better or draft.routes == old draft.routes
  is_better
}
