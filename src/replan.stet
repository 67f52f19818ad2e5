// Improves a plan by replanning the puppies that compete for a home.
import random { Rng }
import ./board { Board }
import ./problem { AbsenceId }
import ./rules { Route }
import ./score { Score }

// These trade time for fewer handovers.
const rounds = 200
const max_pushes = 6

// The seed is fixed, so that a roster always gets the same plan.
const seed = 1

// An absence that was taken off the board to be replanned.
type Lifted { id: AbsenceId, old_route: Route }

pub fn improve(edit draft: Board) {
  // What each absence would get if it had the homes to itself.
  ideals = List.filled_by(draft.routes.size, id => {
    Score.of_route(draft.best_route(id, draft.problem.absences[id].suitable_hosts, _ => true))
  })

  var rng = random.new(seed)
  for _ in 0..rounds {
    for id, ideal in ideals {
      if ideal.is_better_than(Score.of_route(draft.routes[id])) {
        try_chain(edit draft, id, edit rng)
      }
    }
  }

  settle(edit draft)
}

// Gives `first` its best path even if that pushes others out, and then replans those in turn. The
// first few of them may push too, and the rest take what's left. All of it is undone if the plan
// got worse. A tie is kept, since it may open the way for a later chain.
fn try_chain(edit draft: Board, first: AbsenceId, edit rng: Rng) {
  pushes = rng.between(1, max_pushes)

  // Each chain spares about a quarter of the guests, and `first` overlooks a fifth of its hosts.
  // Otherwise every chain would be drawn to the same few paths, and miss the compromises.
  spared_bits = rng.next() & rng.next()

  var chain = List<Lifted>(), placed = 0
  chain.push(Lifted { id: first, old_route: draft.lift(first) })
  while placed < chain.size {
    id = chain[placed].id
    var hosts = copy draft.problem.absences[id].suitable_hosts
    rng.shuffle(edit hosts)
    if id == first { hosts.retain(_ => rng.chance(0.8)) }

    route = draft.best_route(id, hosts, guest => {
      is_spared = ((spared_bits >> (guest % 64)) & 1) == 1
      placed < pushes and not is_spared and not is_in(chain, guest)
    })

    make_room(edit draft, id, route, edit chain, edit rng)
    draft.set_route(id, route)
    placed += 1
  }

  before = Score.of_routes(chain.map(lifted => lifted.old_route))
  after = Score.of_routes(chain.map(lifted => draft.routes[lifted.id]))
  if before.is_better_than(after) {
    for lifted in chain { draft.set_route(lifted.id, lifted.old_route) }
  }
}

// Lifts the absences that are in the way of a route, and adds them to the chain. None is lifted
// twice, so every chain ends.
fn make_room(
  edit draft: Board,
  id: AbsenceId,
  route: Route,
  edit chain: List<Lifted>,
  edit rng: Rng,
) {
  for offset, bed in route {
    host = bed else continue
    night = draft.problem.absences[id].span.first + offset
    loop {
      rivals = draft.rivals(id, night, host).filter(guest => not is_in(chain, guest))
      rival = rng.choice(rivals) else break
      chain.push(Lifted { id: rival, old_route: draft.lift(rival) })
    }
  }
}

fn is_in(chain: [Lifted], id: AbsenceId) -> Bool { chain.any(lifted => lifted.id == id) }

// Replans one absence at a time, until none can do better in the beds that are spare.
fn settle(edit draft: Board) {
  var has_improved = true
  while has_improved {
    has_improved = false
    for id in 0..draft.routes.size {
      old_route = draft.lift(id)
      route = draft.best_route(id, draft.problem.absences[id].suitable_hosts, _ => false)
      is_better = Score.of_route(route).is_better_than(Score.of_route(old_route))
      draft.set_route(id, if is_better { route } else { old_route })
      if is_better { has_improved = true }
    }
  }
}
