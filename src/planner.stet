// Whole-stay planning. Every step of the search is proved to leave a valid plan.
import ./board { Board }
import ./coverage
import ./most_nights { covered_on, covers_most_nights, covers_most_on }
import ./moves
import ./nights { Night }
import ./one_night { Bed }
import ./plan { Plan }
import ./problem { AbsenceId, Problem }
import ./replan
import ./rules { host_on, obeys_rules }
import ./score { Score, handovers, uncovered_nights }

// `is_fullest` means that the search showed that no plan covers more nights.
pub type Outcome { pub readonly plan: Plan, pub readonly is_fullest: Bool }
  claim if @is_fullest { covers_most_nights(@plan.problem, @plan.routes) }

// Plans the same absences as `baseline`, which is the plan to beat.
pub fn plan_whole_stays(baseline: Plan) -> Outcome {
  claim identical(result.plan.problem, baseline.problem)

  // The exception is for totals that overflow, which would take 2^63 nights.
  claim never panics except [Score.of_routes]

  // Fewer handovers are never bought with more uncovered nights.
  claim uncovered_nights(result.plan.routes) <= uncovered_nights(baseline.routes)

  // And puppies are never moved more for nothing.
  claim if handovers(result.plan.routes) > handovers(baseline.routes) {
    uncovered_nights(result.plan.routes) < uncovered_nights(baseline.routes)
  }

  // The baseline has all the standing beds, so they're a valid plan to start from.
  proof moves.lifting_is_safe(baseline.problem, baseline.problem.standing, baseline.routes)
  planned = finished(first_draft(baseline.problem))
  if not baseline.score().is_better_than(planned.plan.score()) { return planned }

  // The search can miss a plan that the old method hit on. If so, it starts again from that one.
  replanned = finished(draft_of(baseline))
  if replanned.plan.score().is_better_than(baseline.score()) { return replanned }
  Outcome { ..replanned, plan: baseline }
}

// Gives each absence in turn its best path through the beds that are left.
fn first_draft(problem: Problem) -> Board {
  proved require obeys_rules(problem, problem.standing)
  claim identical(result.problem, problem) and obeys_rules(problem, result.routes)

  var draft = Board(problem, problem.standing)
  for id, absence in problem.absences {
    invariant identical(draft.problem, problem) and obeys_rules(problem, draft.routes)

    route = draft.best_route(id, absence.allowed_hosts, _ => false)
    proof moves.placing_is_safe(problem, draft.routes, id, route)
    draft.set_route(id, route)
  }

  draft
}

fn draft_of(start: Plan) -> Board {
  claim identical(result.problem, start.problem) and result.routes == start.routes

  Board(start.problem, start.routes)
}

// Nights are covered first. Replanning then removes handovers, and never adds to the uncovered
// total.
fn finished(take draft: Board) -> Outcome {
  proved require obeys_rules(draft.problem, draft.routes)
  claim identical(result.plan.problem, old draft.problem)

  is_fullest = fill_gaps(edit draft)
  replan.improve(edit draft)

  // The check stays as a second line of defense, but it can't fail.
  prove obeys_rules(draft.problem, draft.routes)
  checked =
    Plan.checked(draft.problem, draft.routes) else panic("the search only makes valid plans")
  Outcome { plan: checked, is_fullest }
}

// Returns whether every night is now known to be as full as it can be.
fn fill_gaps(edit draft: Board) -> Bool {
  proved require obeys_rules(draft.problem, draft.routes)
  claim identical(draft.problem, old draft.problem) and obeys_rules(draft.problem, draft.routes)
  claim if result { covers_most_nights(draft.problem, draft.routes) }

  var is_fullest = true
  by_night = draft.problem.absences_by_night()
  for night, away in by_night {
    invariant identical(draft.problem, old draft.problem)
      and obeys_rules(draft.problem, draft.routes)
    invariant every done, _ in by_night {
      if is_fullest and not _rest.has(done) { covers_most_on(draft.problem, draft.routes, done) }
    }

    if not fill_night(edit draft, night, away) { is_fullest = false }
  }

  proof if is_fullest {
    most_nights.full_nights_make_a_full_plan(draft.problem, draft.routes)
  }

  is_fullest
}

// Returns whether the night is now known to be as full as it can be.
fn fill_night(edit draft: Board, night: Night, away: [AbsenceId]) -> Bool {
  proved require obeys_rules(draft.problem, draft.routes)
  proved require away == draft.problem.away_on(night, draft.routes.size)
  claim identical(draft.problem, old draft.problem) and obeys_rules(draft.problem, draft.routes)
  claim one_night.differ_only_on(draft.problem, draft.routes, old draft.routes, night)
  claim if result { covers_most_on(draft.problem, draft.routes, night) }

  start = away.map(absence => Bed {
    absence,
    host: draft.bed(absence, night),
    is_standing: draft.problem.is_standing(absence, night),
  })

  proof one_night.each_night_obeys_rules(draft.problem, draft.routes, night, start)
  found = coverage.fullest(draft.problem, night, start)
  for at, bed in found.beds {
    invariant identical(draft.problem, old draft.problem)
    invariant one_night.differ_only_on(draft.problem, draft.routes, old draft.routes, night)
    invariant every done in found.beds[..at] {
      host_on(draft.problem, draft.routes, done.absence, night) == done.host
    }

    draft.set_bed(bed.absence, night, bed.host)
  }

  proof one_night.rearranging_is_safe(
    draft.problem,
    old draft.routes,
    draft.routes,
    night,
    found.beds,
  )
  proof if found.is_best {
    most_nights.fullest_beds_cover_most(draft.problem, draft.routes, night, found.beds)
  }

  found.is_best
}
