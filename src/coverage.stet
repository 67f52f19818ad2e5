// Finds beds for as many puppies as possible on one night, whatever that costs in handovers.
//
// Without the puppies that must be kept apart, this is a maximum matching. With them it's NP-hard,
// so it's solved by branch and bound: match everyone, and if two who must part share a home, then
// either the first is banned from it, or all who must part from the first are.
import ./nights { Night }
import ./problem { AbsenceId, Problem }
import ./roster { HostId, Limit }

pub data Bed { absence: AbsenceId, host: HostId? }

// If `is_best`, no arrangement covers more puppies. Otherwise the search ran out of tries.
pub data Arrangement { beds: List<Bed>, is_best: Bool }

// A step of the search. Its beds are within the limits, but may put together two who must part.
type Branch { beds: List<Bed>, bans: List<(AbsenceId, HostId)> = [] }

// `start` has a Bed for every puppy that's away, and obeys the rules. It's returned as it is unless
// more puppies can be covered.
pub fn fullest(
  problem: Problem,
  night: Night,
  start: [Bed],
  max_tries: Size = 5000,
) -> Arrangement {
  limits = problem.homes.map(home => home.limit_on(night))
  var best = copy start
  var branches: List<Branch> = [Branch { beds: start }]
  for _ in 0..max_tries {
    var branch = branches.pop() else break
    while branch.cover_one_more(problem, limits) {}
    if covered(branch.beds) <= covered(best) { continue }

    (absence, host) = first_clash(problem, branch.beds) else {
      best = branch.beds
      continue
    }

    branches.push(branch.with_bans(host, other => other == absence))
    branches.push(branch.with_bans(host, other => problem.must_part(absence, other)))
  }

  Arrangement { beds: best, is_best: branches.is_empty() }
}

fn covered(beds: [Bed]) -> Size { beds.count(bed => bed.host is not none) }

// A puppy that shares a home with one that it must part from, and that home.
fn first_clash(problem: Problem, beds: [Bed]) -> (AbsenceId, HostId)? {
  for bed in beds {
    host = bed.host else continue
    if beds.any(other => other.host == host and problem.must_part(bed.absence, other.absence)) {
      return (bed.absence, host)
    }
  }

  none
}

fn Branch.with_bans(take self, host: HostId, is_banned: fn(AbsenceId) -> Bool) -> Branch {
  for edit bed in @beds {
    if not is_banned(bed.absence) { continue }
    @bans.push((bed.absence, host))
    if bed.host == host { bed.host = none }
  }

  self
}

// Searches breadth first for the shortest chain of moves that ends at a spare bed, and makes them.
// Returns false if there's none.
fn Branch.cover_one_more(edit self, problem: Problem, limits: [Limit]) -> Bool {
  var guests = List.filled(limits.size, List<Size>())
  var queue = Deque<Size>()
  for at, bed in @beds {
    if bed.host is some(host) { guests[host].push(at) } else { queue.push_back(at) }
  }

  var wanted_by: List<Size?> = List.filled(limits.size, none)
  while queue.pop_front() is some(at) {
    absence = @beds[at].absence
    for host in problem.absences[absence].suitable_hosts {
      if limits[host] == 0 or wanted_by[host] is not none or @bans.has((absence, host)) { continue }
      wanted_by[host] = at
      if guests[host].size < limits[host] {
        @move_into(host, wanted_by)
        return true
      }

      for guest in guests[host] { queue.push_back(guest) }
    }
  }

  false
}

// Each puppy that moves frees a bed for the one before it, back to the one that had none.
fn Branch.move_into(edit self, spare: HostId, wanted_by: [Size?]) {
  var vacant: HostId? = spare
  while vacant is some(host) {
    at = wanted_by[host] else panic("the search came through this host")
    vacant = replace(edit @beds[at].host, host)
  }
}
