// Why a search that finds no chain of moves has covered as many puppies as it can.
part of coverage

spec fn Branch.allows(self, beds: [Bed]) -> Bool {
  every bed in beds {
    if bed.host is some(host) { not @bans.has((bed.absence, host)) }
  }
}

// No arrangement within the limits and the bans covers more puppies.
spec fn Branch.is_full(self, problem: Problem, limits: [Limit]) -> Bool {
  every other: List<Bed> {
    if are_for_same_puppies(other, @beds)
        and are_within_limits(problem, limits, other)
        and @allows(other) {
      covered_count(other) <= covered_count(@beds)
    }
  }
}

// Each host suits the puppy that wants it.
spec fn Branch.are_suited(self, problem: Problem, wanted_by: [Size?]) -> Bool {
  every host, wanted in wanted_by {
    if wanted is some(at) { at < @beds.size and suits(problem, @beds[at].absence, host) }
  }
}

spec fn is_wanted(wanted_by: [Size?], host: Int) -> Bool {
  0 <= host < wanted_by.size and wanted_by[host] is not none
}

// No host that's wanted has a spare bed.
spec fn Branch.are_all_full(self, limits: [Limit], wanted_by: [Size?]) -> Bool {
  wanted_by.size == limits.size and every host, limit in limits {
    if is_wanted(wanted_by, host) { guest_count(@beds, host) >= limit }
  }
}

// The puppy has no bed, or one that's wanted, so the search looks for another.
spec fn is_reached(bed: Bed, wanted_by: [Size?]) -> Bool {
  if bed.host is some(host) { is_wanted(wanted_by, host) } else { true }
}

spec fn Branch.is_reached_at(self, at: Size, wanted_by: [Size?]) -> Bool {
  at < @beds.size and is_reached(@beds[at], wanted_by)
}

// A puppy that wants a host can give up its own bed, if it has one, to another that wants that.
spec fn Branch.leads_back(self, wanted_by: [Size?]) -> Bool {
  every wanted in wanted_by {
    if wanted is some(at) { @is_reached_at(at, wanted_by) }
  }
}

spec fn Branch.has_tried(
  self,
  limits: [Limit],
  absence: AbsenceId,
  host: HostId,
  wanted_by: [Size?],
) -> Bool {
  limits.get(host) == 0 or is_wanted(wanted_by, host) or @bans.has((absence, host))
}

spec fn Branch.has_tried_all(
  self,
  problem: Problem,
  limits: [Limit],
  bed: Bed,
  wanted_by: [Size?],
) -> Bool {
  absence = problem.absences.get(bed.absence) else return false
  every host in absence.suitable_hosts { @has_tried(limits, bed.absence, host, wanted_by) }
}

// The puppies that were reached can only go to the wanted hosts, which are full, and all the other
// puppies have beds already.
proof fn no_chain_means_full(
  branch: Branch,
  problem: Problem,
  limits: [Limit],
  wanted_by: [Size?],
) {
  require branch.are_all_full(limits, wanted_by)
  require every bed in branch.beds {
    if is_reached(bed, wanted_by) { branch.has_tried_all(problem, limits, bed, wanted_by) }
  }

  claim branch.is_full(problem, limits)

  prove every other: List<Bed> {
    if are_for_same_puppies(other, branch.beds)
        and are_within_limits(problem, limits, other)
        and branch.allows(other) {
      covered_count(other) <= covered_count(branch.beds)
    }
  } by {
    wanted_hosts_take_no_more(other, branch.beds, wanted_by, wanted_by.size)
    prove every at, bed in other {
      if not is_reached(bed, wanted_by) { not is_reached(branch.beds[at], wanted_by) }
    }

    prove other.count(bed => not is_reached(bed, wanted_by))
      <= branch.beds.count(bed => not is_reached(bed, wanted_by))
    prove covered_count(other)
      == with_wanted_hosts(other, wanted_by, wanted_by.size)
        + other.count(bed => not is_reached(bed, wanted_by))
    prove covered_count(branch.beds)
      == with_wanted_hosts(branch.beds, wanted_by, wanted_by.size)
        + branch.beds.count(bed => not is_reached(bed, wanted_by))
  }
}

// How many puppies are with a host that's wanted, among the first `count` hosts.
spec fn with_wanted_hosts(beds: [Bed], wanted_by: [Size?], count: Int) -> Int {
  beds.count(bed => bed.host is some(host) and host < count and is_wanted(wanted_by, host))
}

proof fn wanted_hosts_take_no_more(other: [Bed], beds: [Bed], wanted_by: [Size?], count: Int) {
  require count >= 0
  require every host in 0..count {
    if is_wanted(wanted_by, host) { guest_count(other, host) <= guest_count(beds, host) }
  }

  claim with_wanted_hosts(other, wanted_by, count) <= with_wanted_hosts(beds, wanted_by, count)

  if count > 0 {
    wanted_hosts_take_no_more(other, beds, wanted_by, count - 1)
    one_more_host(other, wanted_by, count - 1)
  }
}

proof fn one_more_host(beds: [Bed], wanted_by: [Size?], host: Int) {
  claim with_wanted_hosts(beds, wanted_by, host + 1)
    == with_wanted_hosts(beds, wanted_by, host)
      + if is_wanted(wanted_by, host) { guest_count(beds, host) } else { 0 }
}
