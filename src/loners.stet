// How one night's search shares out homes between loners and sharers. A loner is a puppy that can't
// live with dogs, and a sharer is any other.
//
// This goes by the roster's `dogs` alone, so a night without loners is searched only puppy by
// puppy. The ceiling in weighing.stet has a wider test, and says why.
import ./branch { Branch }
import ./litters { LitterId, are_litters }
import ./matching { filled }
import ./one_night { Bed, covered, have_known_absences, have_known_hosts }
import ./problem { Problem }
import ./roster { HostId, Limit }

// Returns a branch in which a disputed home is closed to loners and one in which it's kept for
// them, or none if no home is disputed. Banning one puppy at a time would use up the search's
// tries. The second branch is the one to try first.
pub fn split_on_home(
  branch: Branch,
  problem: Problem,
  limits: [Limit],
  litter_of: [LitterId],
) -> (Branch, Branch)? {
  proved require branch.fits(problem, limits) and are_litters(problem, branch.beds, litter_of)
  claim if result is some((a, b)) { branch.is_split_into(problem, limits, a, b) }

  home = try home_in_dispute(problem, limits, branch.beds)
  for_sharers = branch.with_bans(home, other => problem.lives_alone(other))
  without_sharers = branch.with_bans(home, other => not problem.lives_alone(other))
  for_loner = filled(without_sharers, problem, limits, litter_of)

  // The search may give up before it comes back to the other branch, so it starts with the likelier
  // one. That's usually the sharers', since a loner wastes the home's other beds. It's the loner's
  // only if the smaller homes are too few for the loners, and giving up this one costs no puppy a
  // bed.
  is_loner_first = covered(for_loner.beds) == covered(branch.beds)
    and not fit_in_smaller_homes(problem, limits, branch.beds, limits[home])
  if is_loner_first { (for_sharers, for_loner) } else { (for_loner, for_sharers) }
}

// The largest home that has both a loner and a sharer. Most beds are at stake there.
fn home_in_dispute(problem: Problem, limits: [Limit], beds: [Bed]) -> HostId? {
  proved require have_known_absences(problem, beds) and have_known_hosts(beds, limits.size)
  claim if result is some(host) { host < limits.size }

  var has_sharer = List.filled(limits.size, false)
  for bed in beds {
    if bed.host is some(host) and not problem.lives_alone(bed.absence) { has_sharer[host] = true }
  }

  var largest: HostId? = none
  for bed in beds {
    host = bed.host else continue
    if not has_sharer[host] or not problem.lives_alone(bed.absence) { continue }
    if largest is some(other) and limits[other] >= limits[host] { continue }
    largest = host
  }

  largest
}

// Whether there are as many homes below this size as there are loners.
fn fit_in_smaller_homes(problem: Problem, limits: [Limit], beds: [Bed], size: Limit) -> Bool {
  beds.count(bed => problem.lives_alone(bed.absence)) <= limits.count(limit => 0 < limit < size)
}
