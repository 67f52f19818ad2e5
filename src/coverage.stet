// Finds beds for as many puppies as possible on one night, whatever that costs in handovers.
//
// Without the puppies that must be kept apart, this is a maximum matching. With them it's NP-hard,
// so it's solved by branch and bound: match everyone, and if two who must part share a home, then
// either the first is banned from it, or all who must part from the first are.
import ./nights { Night }
import ./problem { AbsenceId, Problem }
import ./roster { HostId, Limit }
import ./rules { Route, accounts_for_every_night, host_on, obeys_rules }

pub data Bed { absence: AbsenceId, host: HostId? }

// If `is_best`, no arrangement covers more puppies. Otherwise the search ran out of tries.
pub data Arrangement { beds: List<Bed>, is_best: Bool }

// A step of the search. Its beds are within the limits, but may put together two who must part.
type Branch { beds: List<Bed>, bans: List<(AbsenceId, HostId)> = [] }

// The rules of a plan, for one night.
pub spec fn obeys_rules_on(problem: Problem, night: Int, beds: [Bed]) -> Bool {
  are_within_limits(problem, limits_on(problem, night), beds) and have_no_clash(problem, beds)
}

spec fn limits_on(problem: Problem, night: Int) -> [Int] {
  problem.homes.map(home => if home.free.any(span => span.has(night)) { home.limit } else { 0 })
}

spec fn are_within_limits(problem: Problem, limits: [Int], beds: [Bed]) -> Bool {
  every bed in beds {
    if bed.host is some(host) { suits(problem, bed.absence, host) }
  } and every host, limit in limits { guest_count(beds, host) <= limit }
}

spec fn suits(problem: Problem, absence: AbsenceId, host: Int) -> Bool {
  problem.absences.get(absence) is some(found)
    and any suitable in found.suitable_hosts { suitable == host }
}

spec fn guest_count(beds: [Bed], host: Int) -> Int {
  beds.count(bed => bed.host is some(taken) and taken == host)
}

spec fn have_no_clash(problem: Problem, beds: [Bed]) -> Bool {
  every a in beds {
    every b in beds {
      if a.host is not none and a.host == b.host { not problem.are_apart(a.absence, b.absence) }
    }
  }
}

pub spec fn are_for_same_puppies(a: [Bed], b: [Bed]) -> Bool {
  a.size == b.size and every at in 0..a.size { a[at].absence == b[at].absence }
}

// `start` has a Bed for every puppy that's away. It's returned as it is unless more puppies can be
// covered.
pub fn fullest(
  problem: Problem,
  night: Night,
  start: [Bed],
  max_tries: Size = 5000,
) -> Arrangement {
  proved require obeys_rules_on(problem, night, start)
  claim are_for_same_puppies(result.beds, start) and obeys_rules_on(problem, night, result.beds)

  limits = problem.homes.map(home => home.limit_on(night))
  var best = copy start
  var branches: List<Branch> = [Branch { beds: start }]
  prove limits == limits_on(problem, night)
  for _ in 0..max_tries {
    invariant are_for_same_puppies(best, start) and obeys_rules_on(problem, night, best)
    invariant every branch in branches {
      are_for_same_puppies(branch.beds, start) and are_within_limits(problem, limits, branch.beds)
    }

    var branch = branches.pop() else break
    while branch.cover_one_more(problem, limits) {
      invariant are_for_same_puppies(branch.beds, start)
        and are_within_limits(problem, limits, branch.beds)
    }

    if covered(branch.beds) <= covered(best) { continue }

    (absence, host) = first_clash(problem, branch.beds) else {
      best = branch.beds
      continue
    }

    branches.push(branch.with_bans(host, other => other == absence))
    branches.push(branch.with_bans(host, other => problem.must_part(absence, other)))
  }

  Arrangement { beds: best, is_best: branches.is_empty() }
}

fn covered(beds: [Bed]) -> Size { beds.count(bed => bed.host is not none) }

// A puppy that shares a home with one that it must part from, and that home.
fn first_clash(problem: Problem, beds: [Bed]) -> (AbsenceId, HostId)? {
  claim if result is none { have_no_clash(problem, beds) }

  for bed in beds {
    host = bed.host else continue
    if beds.any(other => other.host == host and problem.must_part(bed.absence, other.absence)) {
      return (bed.absence, host)
    }
  }

  none
}

fn Branch.with_bans(take self, host: HostId, is_banned: fn(AbsenceId) -> Bool) -> Branch {
  claim result.beds == (old @beds).map(bed => if is_banned(bed.absence) and bed.host == host {
    Bed { ..bed, host: none }
  } else {
    bed
  })

  for edit bed in @beds {
    if not is_banned(bed.absence) { continue }
    @bans.push((bed.absence, host))
    if bed.host == host { bed.host = none }
  }

  self
}

// Searches breadth first for the shortest chain of moves that ends at a spare bed, and makes them.
// Returns false if there's none.
fn Branch.cover_one_more(edit self, problem: Problem, limits: [Limit]) -> Bool {
  proved require are_within_limits(problem, limits, @beds)
  claim are_for_same_puppies(@beds, old @beds) and are_within_limits(problem, limits, @beds)

  var guests = List.filled(limits.size, List<Size>())
  var queue = Deque<Size>()
  for at, bed in @beds {
    invariant guests.size == limits.size
    invariant every host, here in guests { here.size == guest_count(@beds[..at], host) }

    if bed.host is some(host) { guests[host].push(at) } else { queue.push_back(at) }
  }

  var wanted_by: List<Size?> = List.filled(limits.size, none)
  while queue.pop_front() is some(at) {
    invariant @are_suited(problem, wanted_by)

    absence = @beds[at].absence
    for host in problem.absences[absence].suitable_hosts {
      invariant @are_suited(problem, wanted_by)

      if limits[host] == 0 or wanted_by[host] is not none or @bans.has((absence, host)) { continue }
      wanted_by[host] = at
      if guests[host].size < limits[host] {
        @move_into(host, wanted_by)
        return true
      }

      for guest in guests[host] { queue.push_back(guest) }
    }
  }

  false
}

// Each host suits the puppy that wants it.
spec fn Branch.are_suited(self, problem: Problem, wanted_by: [Size?]) -> Bool {
  every host, wanted in wanted_by {
    if wanted is some(at) { at < @beds.size and suits(problem, @beds[at].absence, host) }
  }
}

// Each puppy that moves frees a bed for the one before it, back to the one that had none.
fn Branch.move_into(edit self, spare: HostId, wanted_by: [Size?]) {
  claim are_for_same_puppies(@beds, old @beds) and @bans == old @bans
  claim every host: HostId {
    guest_count(@beds, host) == guest_count(old @beds, host) + Int(host == spare)
  }

  claim every at, bed in @beds {
    bed.host == (old @beds)[at].host
      or (bed.host is some(host) and wanted_by.get(host) == some(some(at)))
  }

  var vacant: HostId? = spare
  while vacant is some(host) {
    invariant are_for_same_puppies(@beds, old @beds) and @bans == old @bans
    invariant every other: HostId {
      guest_count(@beds, other) + Int(vacant == other)
        == guest_count(old @beds, other) + Int(other == spare)
    }

    invariant every at, bed in @beds {
      bed.host == (old @beds)[at].host
        or (bed.host is some(other) and wanted_by.get(other) == some(some(at)))
    }

    at = wanted_by[host] else panic("the search came through this host")
    vacant = replace(edit @beds[at].host, host)
  }
}

// The beds are the plan's for that night, with one for each puppy that's away.
pub spec fn are_night_of(problem: Problem, routes: [Route], night: Int, beds: [Bed]) -> Bool {
  away = problem.away_on(night, problem.absences.size)
  beds.size == away.size and every at, bed in beds {
    bed.absence == away[at] and bed.host == host_on(problem, routes, bed.absence, night)
  }
}

pub spec fn differ_only_on(problem: Problem, a: [Route], b: [Route], night: Int) -> Bool {
  every id in 0..problem.absences.size {
    every other: Int {
      other == night or host_on(problem, a, id, other) == host_on(problem, b, id, other)
    }
  }
}

pub proof fn each_night_obeys_rules(problem: Problem, routes: [Route], night: Night, beds: [Bed]) {
  require obeys_rules(problem, routes), are_night_of(problem, routes, night, beds)
  claim obeys_rules_on(problem, night, beds)

  guests_are_the_same(problem, routes, night, beds)
}

pub proof fn rearranging_is_safe(
  problem: Problem,
  before: [Route],
  after: [Route],
  night: Night,
  beds: [Bed],
) {
  require obeys_rules(problem, before), accounts_for_every_night(problem, after)
  require differ_only_on(problem, after, before, night)
  require are_night_of(problem, after, night, beds), obeys_rules_on(problem, night, beds)
  claim obeys_rules(problem, after)

  guests_are_the_same(problem, after, night, beds)
}

proof fn guests_are_the_same(problem: Problem, routes: [Route], night: Night, beds: [Bed]) {
  require accounts_for_every_night(problem, routes), are_night_of(problem, routes, night, beds)
  claim every host: HostId {
    guest_count(beds, host) == rules.guest_count(problem, routes, host, night)
  } by {
    away = problem.away_on(night, routes.size)
    prove beds.map(bed => bed.host) == away.map(id => host_on(problem, routes, id, night))
    prove guest_count(beds, host) == beds.map(bed => bed.host).count(place => place == host)
    prove guest_count(beds, host) == away.count(id => host_on(problem, routes, id, night) == host)
  }

  claim every id in 0..routes.size {
    if host_on(problem, routes, id, night) is some(host) {
      any bed in beds { bed.absence == id and bed.host == host }
    }
  }
}
