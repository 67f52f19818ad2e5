// Whole-stay planning. The search only proposes a plan, and Plan.checked decides.
import ./board { Board }
import ./plan { Plan }
import ./problem { Problem }
import ./replan
import ./score { handovers, uncovered_nights }

// Plans the same absences as `baseline`, which is the plan to beat.
pub fn plan_whole_stays(baseline: Plan) -> Plan {
  claim result.problem == baseline.problem

  // Fewer handovers are never bought with more uncovered nights.
  claim uncovered_nights(result.routes) <= uncovered_nights(baseline.routes)

  // And puppies are never moved more for nothing.
  claim if handovers(result.routes) > handovers(baseline.routes) {
    uncovered_nights(result.routes) < uncovered_nights(baseline.routes)
  }

  planned = finished(first_draft(baseline.problem))
  if not baseline.score().is_better_than(planned.score()) { return planned }

  // The search can miss a plan that the old method hit on. If so, it starts again from that one.
  replanned = finished(draft_of(baseline))
  if replanned.score().is_better_than(baseline.score()) { replanned } else { baseline }
}

// Gives each absence in turn its best path through the beds that are left.
fn first_draft(problem: Problem) -> Board {
  var draft = Board(problem)
  for id, absence in problem.absences {
    draft.set_route(id, draft.best_route(id, absence.suitable_hosts, _ => false))
  }

  draft
}

fn draft_of(start: Plan) -> Board {
  var draft = Board(start.problem)
  for id, route in start.routes { draft.set_route(id, route) }
  draft
}

fn finished(take draft: Board) -> Plan {
  replan.improve(edit draft)
  Plan.checked(draft.problem, draft.routes) else panic("the search only makes valid plans")
}
