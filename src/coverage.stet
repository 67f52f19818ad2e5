// Finds beds for as many puppies as possible on one night, whatever that costs in handovers.
//
// Without the puppies that must be kept apart, this is a maximum matching. With them it's NP-hard,
// so it's solved by branch and bound: match everyone, and if two who must part share a home, then
// either the first is banned from it, or all who must part from the first are.
part proofs/coverage

import ./one_night {
  Bed, are_for_same_puppies, are_within_limits, covered_count, is_fullest_on, guest_count,
  have_no_clash, limits_on, obeys_rules_on, suits,
}
import ./nights { Night }
import ./problem { AbsenceId, Problem }
import ./roster { HostId, Limit }

// If `is_best`, no arrangement covers more puppies. Otherwise the search ran out of tries.
pub data Arrangement { beds: List<Bed>, is_best: Bool }

// A step of the search. Its beds are within the limits, but may put together two who must part.
type Branch { beds: List<Bed>, bans: List<(AbsenceId, HostId)> = [] }

// `start` has a Bed for every puppy that's away. It's returned as it is unless more puppies can be
// covered.
pub fn fullest(
  problem: Problem,
  night: Night,
  start: [Bed],
  max_tries: Size = 5000,
) -> Arrangement {
  proved require obeys_rules_on(problem, night, start)
  claim are_for_same_puppies(result.beds, start) and obeys_rules_on(problem, night, result.beds)
  claim covered_count(result.beds) >= covered_count(start)
  claim if result.is_best { is_fullest_on(problem, night, result.beds) }

  limits = problem.homes.map(home => home.limit_on(night))
  var best = copy start
  var branches: List<Branch> = [Branch { beds: start }]
  prove limits == limits_on(problem, night)
  for _ in 0..max_tries {
    invariant are_for_same_puppies(best, start) and obeys_rules_on(problem, night, best)
    invariant every branch in branches {
      are_for_same_puppies(branch.beds, start) and are_within_limits(problem, limits, branch.beds)
    }

    // Any arrangement that beats the best so far is in a branch that's still to be tried.
    invariant covered_count(best) >= covered_count(start)
    invariant every other: List<Bed> {
      if are_for_same_puppies(other, start) and obeys_rules_on(problem, night, other) {
        covered_count(other) <= covered_count(best) or branches.any(branch => branch.allows(other))
      }
    }

    var branch = branches.pop() else break
    spec bans = branch.bans
    while branch.cover_one_more(problem, limits) {
      invariant branch.bans == bans
      invariant are_for_same_puppies(branch.beds, start)
        and are_within_limits(problem, limits, branch.beds)
    }

    if covered(branch.beds) <= covered(best) { continue }

    (absence, host) = first_clash(problem, branch.beds) else {
      best = branch.beds
      continue
    }

    branches.push(branch.with_bans(host, other => other == absence))
    branches.push(branch.with_bans(host, other => problem.must_part(absence, other)))
  }

  Arrangement { beds: best, is_best: branches.is_empty() }
}

fn covered(beds: [Bed]) -> Size { beds.count(bed => bed.host is not none) }

// A puppy that shares a home with one that it must part from, and that home.
fn first_clash(problem: Problem, beds: [Bed]) -> (AbsenceId, HostId)? {
  proved require every bed in beds { bed.absence < problem.absences.size }
  claim if result is none { have_no_clash(problem, beds) }
  claim if result is some((absence, _)) { absence < problem.absences.size }

  for bed in beds {
    host = bed.host else continue
    if beds.any(other => other.host == host and problem.must_part(bed.absence, other.absence)) {
      return (bed.absence, host)
    }
  }

  none
}

fn Branch.with_bans(take self, host: HostId, is_banned: fn(AbsenceId) -> Bool) -> Branch {
  claim are_for_same_puppies(result.beds, old @beds)
  claim every at, bed in result.beds { bed.host is none or bed.host == (old @beds)[at].host }
  claim every ban in result.bans { (old @bans).has(ban) or (ban.1 == host and is_banned(ban.0)) }

  for edit bed in @beds {
    if not is_banned(bed.absence) { continue }
    @bans.push((bed.absence, host))
    if bed.host == host { bed.host = none }
  }

  self
}

// Searches breadth first for the shortest chain of moves that ends at a spare bed, and makes them.
// Returns false if there's none.
fn Branch.cover_one_more(edit self, problem: Problem, limits: [Limit]) -> Bool {
  proved require limits.size == problem.homes.size and are_within_limits(problem, limits, @beds)
  claim are_for_same_puppies(@beds, old @beds) and are_within_limits(problem, limits, @beds)
  claim @bans == old @bans
  claim result or @is_full(problem, limits)

  var guests = List.filled(limits.size, List<Size>())
  var queue = Deque<Size>()
  for at, bed in @beds {
    invariant every host, here in guests {
      every guest in here { guest < at and @beds[guest].host == host }
    }

    invariant every host, here in guests { here.size == guest_count(@beds[..at], host) }
    invariant every done, earlier in @beds[..at] {
      if earlier.host is some(host) {
        host < guests.size and guests[host].has(done)
      } else {
        queue.items().has(done)
      }
    }

    if bed.host is some(host) { guests[host].push(at) } else { queue.push_back(at) }
  }

  var wanted_by: List<Size?> = List.filled(limits.size, none)
  while queue.pop_front() is some(at) {
    invariant every queued in queue.items() { @is_reached_at(queued, wanted_by) }
    invariant @leads_back(wanted_by)
    invariant @are_suited(problem, wanted_by) and @are_all_full(limits, wanted_by)
    invariant every reached, bed in @beds {
      if is_reached(bed, wanted_by) {
        queue.items().has(reached) or @has_tried_all(problem, limits, bed, wanted_by)
      }
    }

    absence = @beds[at].absence
    hosts = problem.absences[absence].suitable_hosts
    for tried, host in hosts {
      invariant every queued in queue.items() { @is_reached_at(queued, wanted_by) }
      invariant @is_reached_at(at, wanted_by) and @leads_back(wanted_by)
      invariant @are_suited(problem, wanted_by) and @are_all_full(limits, wanted_by)
      invariant every done in hosts[..tried] { @has_tried(limits, absence, done, wanted_by) }
      invariant every reached, bed in @beds {
        if reached != at and is_reached(bed, wanted_by) {
          queue.items().has(reached) or @has_tried_all(problem, limits, bed, wanted_by)
        }
      }

      if limits[host] == 0 or wanted_by[host] is not none or @bans.has((absence, host)) { continue }
      wanted_by[host] = at
      if guests[host].size < limits[host] {
        @move_into(host, wanted_by)
        return true
      }

      spec waiting = queue.items()
      for pushed, guest in guests[host] {
        invariant queue.items() == waiting + guests[host][..pushed]

        queue.push_back(guest)
      }
    }
  }

  proof no_chain_means_full(self, problem, limits, wanted_by)
  false
}

// Each puppy that moves frees a bed for the one before it, back to the one that had none.
fn Branch.move_into(edit self, spare: HostId, wanted_by: [Size?]) {
  proved require is_wanted(wanted_by, spare) and @leads_back(wanted_by)
  claim are_for_same_puppies(@beds, old @beds) and @bans == old @bans
  claim every host: HostId {
    guest_count(@beds, host) == guest_count(old @beds, host) + Int(host == spare)
  }

  claim every at, bed in @beds {
    bed.host == (old @beds)[at].host
      or (bed.host is some(host) and wanted_by.get(host) == some(some(at)))
  }

  var vacant: HostId? = spare
  while vacant is some(host) {
    invariant @leads_back(wanted_by) and if vacant is some(next) { is_wanted(wanted_by, next) }
    invariant every other: HostId {
      guest_count(@beds, other) + Int(vacant == other)
        == guest_count(old @beds, other) + Int(other == spare)
    }

    at = wanted_by[host] else panic("the search came through this host")
    vacant = replace(edit @beds[at].host, host)
  }
}
