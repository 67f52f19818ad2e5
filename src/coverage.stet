// Finds beds for as many puppies as possible on one night, whatever that costs in handovers.
//
// If only littermates had to be kept apart, a matching would do (matching.stet). With groups that
// overlap, or with loners, it's NP-hard, so it's solved by branch and bound. Each branch is
// matched, and is dropped if even that covers no more than the best so far. If its matching puts
// together two puppies that must part, it's split in one of two ways:
// - If a loner shares a home with a puppy that isn't one, then that home is either closed to
//   loners, or kept for them (loners.stet).
// - Otherwise, either the first of the two is banned from the home, or all who must part from it
//   are.
//
// The search ends when it has no branches left, reaches a ceiling, or runs out of tries.
import bitset { BitSet }
import ./branch { Branch }
import ./litters { LitterId, are_litters, find_large_litters, find_litters }
import ./loners
import ./matching { filled }
import ./one_night {
  Bed, are_within_limits, covered, covered_count, guests_by_home, have_known_absences,
  have_known_hosts, have_no_clash, is_fullest_on, is_rearrangement, limits_on, obeys_rules_on,
}
import ./nights { Night }
import ./problem { AbsenceId, Problem }
import ./roster { HostId, Limit }
import ./weighing

// How many branches one night's search may try, since a hard night has too many to try them all. It
// limits tries and not time, so that a roster always gets the same plan. The number is only a
// compromise: with it, 240 puppies can use every try for a fortnight and still be planned in
// seconds.
const tries_per_night = 5000

// If `is_best`, no arrangement covers more puppies. Otherwise the search ran out of tries.
pub data Arrangement { beds: List<Bed>, is_best: Bool }

// `start` has a Bed for every puppy that's away. It's returned as it is unless more puppies can be
// covered, and its standing beds never change.
pub fn fullest(
  problem: Problem,
  night: Night,
  start: [Bed],
  max_tries: Size = tries_per_night,
) -> Arrangement {
  proved require obeys_rules_on(problem, night, start)
  claim is_rearrangement(result.beds, start) and obeys_rules_on(problem, night, result.beds)
  claim covered_count(result.beds) >= covered_count(start)
  claim if result.is_best { is_fullest_on(problem, night, result.beds) }

  if covered(start) == start.size { return Arrangement { beds: start, is_best: true } }

  limits = problem.homes.map(home => home.limit_on(night))
  litter_of = find_litters(problem, start)
  root = first_branch(problem, start)
  ceiling = ceiling_of(root, problem, limits)
  var best = copy start
  var branches: List<Branch> = [root]
  prove limits == limits_on(problem, night)
  for _ in 0..max_tries {
    invariant is_rearrangement(best, start) and obeys_rules_on(problem, night, best)
    invariant every branch in branches {
      is_rearrangement(branch.beds, start) and branch.fits(problem, limits)
    }

    // Any arrangement that beats the best so far is in a branch that's still to be tried.
    invariant covered_count(best) >= covered_count(start)
    invariant every other: List<Bed> {
      if is_rearrangement(other, start) and obeys_rules_on(problem, night, other) {
        covered_count(other) <= covered_count(best) or branches.any(branch => branch.allows(other))
      }
    }

    if covered(best) >= ceiling { break }

    next = branches.pop() else break
    branch = filled(next, problem, limits, litter_of)
    if covered(branch.beds) <= covered(best) { continue }

    halves = split(branch, problem, limits, litter_of) else {
      best = branch.beds
      continue
    }

    branches.push(halves.0)
    branches.push(halves.1)
  }

  Arrangement { beds: best, is_best: branches.is_empty() or covered(best) >= ceiling }
}

// Bans every puppy from the homes where one that it must part from has a standing bed. So no clash
// involves a standing bed, which branching couldn't take away.
fn first_branch(problem: Problem, start: [Bed]) -> Branch {
  proved require have_known_absences(problem, start) and have_known_hosts(start, problem.homes.size)
  proved require have_no_clash(problem, start)
  claim result.beds == start and result.bans.size == problem.homes.size
  claim every other: List<Bed> {
    if is_rearrangement(other, start) and have_no_clash(problem, other) { result.allows(other) }
  }

  var branch = Branch { beds: start, bans: List.filled(problem.homes.size, Frozen.of(BitSet())) }
  for standing in start {
    invariant branch.beds == start and branch.bans.size == problem.homes.size
    invariant every other: List<Bed> {
      if is_rearrangement(other, start) and have_no_clash(problem, other) { branch.allows(other) }
    }

    if not standing.is_standing { continue }
    host = standing.host else continue
    branch = branch.with_bans(host, other => problem.must_part(standing.absence, other))
  }

  branch
}

// No arrangement in the branch covers more puppies than this. Without it, a night that's short of
// homes for a large group or for loners would use every try, and still not be known to be the
// fullest.
fn ceiling_of(branch: Branch, problem: Problem, limits: [Limit]) -> Size {
  proved require limits.size == problem.homes.size
    and are_within_limits(problem, limits, branch.beds)
  claim every other: List<Bed> {
    if branch.has(problem, limits, other) { covered_count(other) <= result }
  }

  matched = filled(branch, problem, limits, find_large_litters(problem, branch.beds))
  min(covered(matched.beds), weighing.most_covered(problem, limits, branch.beds))
}

// Returns two branches that each rule out one clash, or none if there's no clash. The second is the
// one to try first.
fn split(
  branch: Branch,
  problem: Problem,
  limits: [Limit],
  litter_of: [LitterId],
) -> (Branch, Branch)? {
  proved require branch.fits(problem, limits) and are_litters(problem, branch.beds, litter_of)
  claim if result is none { have_no_clash(problem, branch.beds) }
  claim if result is some((a, b)) { branch.is_split_into(problem, limits, a, b) }

  loners.split_on_home(branch, problem, limits, litter_of)
    else split_on_puppy(branch, problem, limits)
}

// Of a puppy and those in its home that it must part from, bans one side or the other from there.
fn split_on_puppy(branch: Branch, problem: Problem, limits: [Limit]) -> (Branch, Branch)? {
  proved require branch.fits(problem, limits)
  claim if result is none { have_no_clash(problem, branch.beds) }
  claim if result is some((a, b)) { branch.is_split_into(problem, limits, a, b) }

  (absence, host) = try first_clash(problem, branch.beds)
  without_it = branch.with_bans(host, other => other == absence)
  (without_it, branch.with_bans(host, other => problem.must_part(absence, other)))
}

// A puppy that shares a home with one that it must part from, and that home.
fn first_clash(problem: Problem, beds: [Bed]) -> (AbsenceId, HostId)? {
  proved require have_known_absences(problem, beds) and have_known_hosts(beds, problem.homes.size)
  claim if result is none { have_no_clash(problem, beds) }
  claim if result is some((absence, host)) {
    absence < problem.absences.size and host < problem.homes.size
  }

  guests = guests_by_home(beds, problem.homes.size)
  for bed in beds {
    host = bed.host else continue
    if guests[host].any(guest => problem.must_part(bed.absence, beds[guest].absence)) {
      return (bed.absence, host)
    }
  }

  none
}
