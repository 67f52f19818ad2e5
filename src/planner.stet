// Whole-stay planning. The search only proposes a plan, and Plan.checked decides.
import ./board { Board }
import ./coverage { Bed }
import ./plan { Plan }
import ./problem { Problem }
import ./replan
import ./score { handovers, uncovered_nights }

// `is_fullest` means that the search showed that no plan covers more nights.
pub data Outcome { plan: Plan, is_fullest: Bool }

// Plans the same absences as `baseline`, which is the plan to beat.
pub fn plan_whole_stays(baseline: Plan) -> Outcome {
  claim result.plan.problem == baseline.problem

  // Fewer handovers are never bought with more uncovered nights.
  claim uncovered_nights(result.plan.routes) <= uncovered_nights(baseline.routes)

  // And puppies are never moved more for nothing.
  claim if handovers(result.plan.routes) > handovers(baseline.routes) {
    uncovered_nights(result.plan.routes) < uncovered_nights(baseline.routes)
  }

  planned = finished(first_draft(baseline.problem))
  if not baseline.score().is_better_than(planned.plan.score()) { return planned }

  // The search can miss a plan that the old method hit on. If so, it starts again from that one.
  replanned = finished(draft_of(baseline))
  if replanned.plan.score().is_better_than(baseline.score()) { return replanned }
  Outcome { ..replanned, plan: baseline }
}

// Gives each absence in turn its best path through the beds that are left.
fn first_draft(problem: Problem) -> Board {
  var draft = Board(problem)
  for id, absence in problem.absences {
    draft.set_route(id, draft.best_route(id, absence.suitable_hosts, _ => false))
  }

  draft
}

fn draft_of(start: Plan) -> Board {
  var draft = Board(start.problem)
  for id, route in start.routes { draft.set_route(id, route) }
  draft
}

// Nights are covered first. Replanning then removes handovers, and never adds to the uncovered
// total.
fn finished(take draft: Board) -> Outcome {
  is_fullest = fill_gaps(edit draft)
  replan.improve(edit draft)
  checked =
    Plan.checked(draft.problem, draft.routes) else panic("the search only makes valid plans")
  Outcome { plan: checked, is_fullest }
}

// Returns whether every night is now known to be as full as it can be.
fn fill_gaps(edit draft: Board) -> Bool {
  var is_fullest = true
  for night, away in draft.problem.absences_by_night() {
    start = away.map(absence => Bed { absence, host: draft.bed(absence, night) })
    found = coverage.fullest(draft.problem, night, start)
    for bed in found.beds { draft.set_bed(bed.absence, night, bed.host) }
    if not found.is_best { is_fullest = false }
  }

  is_fullest
}
