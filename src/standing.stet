// Decides which agreed nights still stand, now that the roster may have changed.
part proofs/standing

import ./agreed { Entry, repeat_no_night }
import ./board { Board }
import ./names { as_read }
import ./nights { Night, Span }
import ./problem { AbsenceId, Problem }
import ./roster { HostId, PuppyId, Roster }
import ./rules { Route, host_on, obeys_rules }
import ./moves { can_take, is_part_of }

// Why an agreed night doesn't stand. The first that applies is given.
pub table Reason | words: Str {
  no_such_puppy  | "no such puppy"
  not_away       | "not away"
  no_such_host   | "no such host"
  not_suitable   | "not suitable"
  host_not_free  | "host not free"
  host_full      | "host full"
  kept_apart     | "kept apart"
}

pub data Verdict {
  entry: Entry,
  puppy: PuppyId?,
  host: HostId?,
  reasons: List<Reason?>,  // One for each of the entry's nights, which is none if it stands.
}

// Judges the entries in order, and gives the problem the nights that stand.
pub fn judge(school: Roster, edit problem: Problem, entries: [Entry]) -> List<Verdict> {
  proved require problem.describes(school) and not problem.has_standing
  proved require repeat_no_night(entries)
  claim problem.homes == old problem.homes and identical(problem.absences, old problem.absences)
  claim result.size == entries.size and every at, verdict in result {
    verdict.entry == entries[at] and verdict.reasons.size == entries[at].span().night_count()
  }

  // Each agreed night either stands, or couldn't be added to those that do.
  claim every verdict in result { verdict.is_true_of(problem, problem.standing) }

  // Nothing stands that wasn't agreed, or that would break a rule.
  claim were_all_agreed(problem, problem.standing, result)
  claim obeys_rules(problem, problem.standing)

  puppy_names = school.puppies.map(puppy => as_read(puppy.name))
  host_names = school.hosts.map(host => as_read(host.name))
  var kept = Board(problem, problem.standing)
  var verdicts = List<Verdict>()
  for at, entry in entries {
    invariant identical(kept.problem, problem) and obeys_rules(problem, kept.routes)
    invariant verdicts.size == at and every done, verdict in verdicts {
      verdict.entry == entries[done]
        and verdict.reasons.size == entries[done].span().night_count()
        and if verdict.puppy is some(id) { puppy_names.get(id) == as_read(entries[done].puppy) }
    }

    // Beds are only added, so a night that was kept stays kept, and one with no room never gets
    // any.
    invariant every verdict in verdicts { verdict.is_true_of(problem, kept.routes) }
    invariant were_all_agreed(problem, kept.routes, verdicts)

    puppy = puppy_names.find(as_read(entry.puppy))
    host = host_names.find(as_read(entry.host))
    prove every verdict in verdicts {
      if puppy is not none and verdict.puppy == puppy {
        not verdict.entry.span().overlaps(entry.span())
      }
    }

    spec before = kept.routes
    latest = keep_stay(edit kept, entry, puppy, host)
    prove every verdict in verdicts { verdict.is_true_of(problem, kept.routes) } by {
      more_beds_change_no_verdict(problem, before, kept.routes, verdict)
    }

    verdicts.push(latest)
  }

  spec routes = kept.routes
  problem.set_standing(kept.routes)
  proof standing_changes_no_verdict(old problem, problem, routes, verdicts)
  verdicts
}

fn keep_stay(edit kept: Board, entry: Entry, puppy: PuppyId?, host: HostId?) -> Verdict {
  proved require obeys_rules(kept.problem, kept.routes) and not kept.problem.has_standing
  proved require has_no_bed(kept.problem, kept.routes, puppy, entry.span())
  claim identical(kept.problem, old kept.problem) and obeys_rules(kept.problem, kept.routes)
  claim result.entry == entry and result.puppy == puppy and result.host == host
  claim result.reasons.size == entry.span().night_count()
  claim result.is_true_of(kept.problem, kept.routes)
  claim result.is_all_that_was_added(kept.problem, old kept.routes, kept.routes)

  span = entry.span()
  known_puppy = puppy else return Verdict {
    entry,
    puppy,
    host,
    reasons: List.filled(span.night_count(), :no_such_puppy),
  }

  absences = kept.problem.absences_of(known_puppy)
  var verdict = Verdict { entry, puppy, host, reasons: [] }
  for night in span.first..span.last + 1 {
    invariant verdict.reasons.size == night - span.first
    invariant verdict.is_all_that_was_added(kept.problem, old kept.routes, kept.routes)

    absence = absences.first_where(id => kept.problem.absences[id].span.has(night))
    spec before = kept.routes
    reason = keep_night(edit kept, absence, host, night)
    proof more_beds_change_no_verdict(kept.problem, before, kept.routes, verdict)
    prove if reason is none {
      is_with(kept.problem, kept.routes, puppy, host, night)
    } else {
      is_ruled_out(kept.problem, kept.routes, puppy, host, night)
    }

    verdict.reasons.push(reason)
  }

  verdict
}

// Puts the night on the board, or else returns why it doesn't stand.
fn keep_night(
  edit kept: Board,
  absence: AbsenceId?,
  agreed_host: HostId?,
  night: Night,
) -> Reason? {
  proved require obeys_rules(kept.problem, kept.routes) and not kept.problem.has_standing
  proved require if absence is some(id) { kept.problem.is_away(id, night) }
  claim identical(kept.problem, old kept.problem) and obeys_rules(kept.problem, kept.routes)
  claim (result is none)
    == (absence is some(id)
      and agreed_host is some(host)
      and has_room(kept.problem, old kept.routes, id, host, night))
  claim every id in 0..kept.routes.size {
    every other: Int {
      host_on(kept.problem, kept.routes, id, other)
        == if result is none and absence == id and other == night {
          agreed_host
        } else {
          host_on(kept.problem, old kept.routes, id, other)
        }
    }
  }

  claim result is none or kept.routes == old kept.routes

  id = absence else return :not_away
  host = agreed_host else return :no_such_host
  if not kept.problem.absences[id].is_suitable(host) { return :not_suitable }
  if not kept.problem.homes[host].is_free(night) { return :host_not_free }

  guests = kept.guests(night, host)
  if guests.size >= kept.problem.homes[host].limit { return :host_full }

  // A suitable host is allowed unless they raise a puppy that this one must part from.
  clashes_with_own_puppy = not kept.problem.absences[id].allowed_hosts.has(host)
  clashes_with_guest = guests.any(guest => kept.problem.must_part(id, guest))
  if clashes_with_own_puppy or clashes_with_guest { return :kept_apart }

  proof moves.one_more_bed_is_safe(kept.problem, kept.routes, id, night, host)
  kept.set_bed(id, night, host)
  none
}
