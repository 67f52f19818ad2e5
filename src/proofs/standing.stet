// What a verdict says of the beds that stand, and why later entries leave it true.
part of standing

// The puppy spends the night with this host.
spec fn is_with(
  problem: Problem,
  routes: [Route],
  puppy: PuppyId?,
  host: HostId?,
  night: Int,
) -> Bool {
  host is not none and any id, absence in problem.absences {
    absence.puppy == puppy and host_on(problem, routes, id, night) == host
  }
}

spec fn has_room(
  problem: Problem,
  routes: [Route],
  id: AbsenceId,
  host: HostId,
  night: Int,
) -> Bool {
  problem.absences.get(id) is some(absence)
    and absence.allowed_hosts.has(host)
    and can_take(problem, routes, id, night, host)
}

// There's no such host, or the puppy isn't away, or the home can't have it as things are.
spec fn is_ruled_out(
  problem: Problem,
  routes: [Route],
  puppy: PuppyId?,
  host: HostId?,
  night: Int,
) -> Bool {
  known_host = host else return true
  not problem.absences.any(absence => absence.puppy == puppy and absence.span.has(night))
    or any id, absence in problem.absences {
      absence.puppy == puppy
        and absence.span.has(night)
        and not has_room(problem, routes, id, known_host, night)
    }
}

spec fn Verdict.is_true_of(self, problem: Problem, routes: [Route]) -> Bool {
  every offset, reason in @reasons {
    night = @entry.first_night.day_number() + offset
    if reason is none {
      is_with(problem, routes, @puppy, @host, night)
    } else {
      is_ruled_out(problem, routes, @puppy, @host, night)
    }
  }
}

// The verdict says that this puppy's night with this host stands.
spec fn Verdict.upholds(self, puppy: PuppyId, host: HostId, night: Int) -> Bool {
  offset = night - @entry.first_night.day_number()
  @puppy == puppy and @host == host and 0 <= offset < @reasons.size and @reasons[offset] is none
}

spec fn were_all_agreed(problem: Problem, routes: [Route], verdicts: [Verdict]) -> Bool {
  every id, absence in problem.absences {
    every night: Int {
      if host_on(problem, routes, id, night) is some(host) {
        verdicts.any(verdict => verdict.upholds(absence.puppy, host, night))
      }
    }
  }
}

spec fn Verdict.is_all_that_was_added(
  self,
  problem: Problem,
  before: [Route],
  after: [Route],
) -> Bool {
  is_part_of(problem, before, after) and every id, absence in problem.absences {
    every night: Int {
      if host_on(problem, after, id, night) is some(host) {
        host_on(problem, before, id, night) == host or @upholds(absence.puppy, host, night)
      }
    }
  }
}

spec fn has_no_bed(problem: Problem, routes: [Route], puppy: PuppyId?, span: Span) -> Bool {
  every id, absence in problem.absences {
    every night in span.first..=span.last {
      if absence.puppy == puppy { host_on(problem, routes, id, night) is none }
    }
  }
}

proof fn more_beds_change_no_verdict(
  problem: Problem,
  before: [Route],
  after: [Route],
  verdict: Verdict,
) {
  require is_part_of(problem, before, after), verdict.is_true_of(problem, before)
  claim verdict.is_true_of(problem, after)

  prove every id: AbsenceId {
    every host: HostId {
      every night: Int {
        if has_room(problem, after, id, host, night) { has_room(problem, before, id, host, night) }
      }
    }
  }
}

// Making the beds standing ones changes nothing that was known of them.
proof fn standing_changes_no_verdict(
  before: Problem,
  after: Problem,
  routes: [Route],
  verdicts: [Verdict],
) {
  require after.homes == before.homes,
    identical(after.absences, before.absences),
    after.standing == routes
  require obeys_rules(before, routes), were_all_agreed(before, routes, verdicts)
  require every verdict in verdicts { verdict.is_true_of(before, routes) }
  claim obeys_rules(after, routes) and were_all_agreed(after, routes, verdicts)
  claim every verdict in verdicts { verdict.is_true_of(after, routes) }
}
