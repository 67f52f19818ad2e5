// Decides which agreed nights still stand, now that the roster may have changed.
import ./agreed { Entry }
import ./board { Board }
import ./nights { Night, Span }
import ./problem { AbsenceId, Problem }
import ./roster { HostId, PuppyId, Roster, as_read }
import ./rules { obeys_rules }
import ./moves

// Why an agreed night doesn't stand. The first that applies is given.
pub table Reason | words: Str {
  no_such_puppy  | "no such puppy"
  not_away       | "not away"
  no_such_host   | "no such host"
  not_suitable   | "not suitable"
  host_not_free  | "host not free"
  host_full      | "host full"
  kept_apart     | "kept apart"
}

pub data Verdict {
  entry: Entry,
  reasons: List<Reason?>,  // One for each of the entry's nights, which is none if it stands.
}

// Judges the entries in order, and gives the problem the nights that stand.
pub fn judge(school: Roster, edit problem: Problem, entries: [Entry]) -> List<Verdict> {
  proved require problem.describes(school) and not problem.has_standing
  claim problem.homes == old problem.homes and problem.absences == old problem.absences

  puppy_names = school.puppies.map(puppy => as_read(puppy.name))
  host_names = school.hosts.map(host => as_read(host.name))
  var kept = Board(problem, problem.standing)
  var verdicts = List<Verdict>()
  for entry in entries {
    invariant kept.problem == problem and obeys_rules(problem, kept.routes)

    puppy = puppy_names.find(as_read(entry.puppy))
    host = host_names.find(as_read(entry.host))
    verdicts.push(Verdict { entry, reasons: keep_stay(edit kept, puppy, host, entry.span()) })
  }

  problem.set_standing(kept.routes)
  verdicts
}

fn keep_stay(edit kept: Board, puppy: PuppyId?, host: HostId?, span: Span) -> List<Reason?> {
  proved require obeys_rules(kept.problem, kept.routes) and not kept.problem.has_standing
  claim kept.problem == old kept.problem and obeys_rules(kept.problem, kept.routes)

  known_puppy = puppy else return List.filled(span.night_count(), :no_such_puppy)
  absences = kept.problem.absences_of(known_puppy)
  var reasons = List<Reason?>()
  for night in span.first..span.last + 1 {
    absence = absences.first_where(id => kept.problem.absences[id].span.has(night))
    reasons.push(keep_night(edit kept, absence, host, night))
  }

  reasons
}

// Puts the night on the board, or else returns why it doesn't stand.
fn keep_night(
  edit kept: Board,
  absence: AbsenceId?,
  agreed_host: HostId?,
  night: Night,
) -> Reason? {
  proved require obeys_rules(kept.problem, kept.routes) and not kept.problem.has_standing
  proved require if absence is some(id) { kept.problem.is_away(id, night) }
  claim kept.problem == old kept.problem and obeys_rules(kept.problem, kept.routes)

  id = absence else return :not_away
  host = agreed_host else return :no_such_host
  if not kept.problem.absences[id].suitable_hosts.has(host) { return :not_suitable }
  if not kept.problem.homes[host].is_free(night) { return :host_not_free }

  guests = kept.guests(night, host)
  if guests.size >= kept.problem.homes[host].limit { return :host_full }
  if guests.any(guest => kept.problem.must_part(id, guest)) { return :kept_apart }

  proof moves.one_more_bed_is_safe(kept.problem, kept.routes, id, night, host)
  kept.set_bed(id, night, host)
  none
}
