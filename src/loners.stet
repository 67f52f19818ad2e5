// What one night's search knows about loners, which are the puppies that need a home to themselves.
part proofs/loners

import ./branch { Branch }
import ./litters { LitterId, are_litters }
import ./matching { filled }
import ./one_night {
  Bed, are_within_limits, covered, covered_count, guest_count, have_known_absences,
  have_known_hosts, have_no_clash, is_rearrangement,
}
import ./problem { Problem }
import ./roster { HostId, Limit }

// Returns a branch in which a disputed home is closed to loners and one in which it's kept for
// them, or none if no home is disputed. Banning one puppy at a time would use up the search's
// tries. The second branch is the one to try first.
pub fn split_on_home(
  branch: Branch,
  problem: Problem,
  limits: [Limit],
  litter_of: [LitterId],
) -> (Branch, Branch)? {
  proved require branch.fits(problem, limits) and are_litters(problem, branch.beds, litter_of)
  claim if result is some((a, b)) { branch.is_split_into(problem, limits, a, b) }

  home = try home_in_dispute(problem, limits, branch.beds)
  for_sharers = branch.with_bans(home, other => problem.lives_alone(other))
  without_sharers = branch.with_bans(home, other => not problem.lives_alone(other))
  for_loner = filled(without_sharers, problem, limits, litter_of)

  // The search may give up before it comes back to the other branch, so it starts with the likelier
  // one. That's usually the sharers', since a loner wastes the home's other beds. It's the loner's
  // only if the smaller homes are too few for the loners, and giving up this one costs no puppy a
  // bed.
  is_loner_first = covered(for_loner.beds) == covered(branch.beds)
    and not fit_in_smaller_homes(problem, limits, branch.beds, limits[home])
  if is_loner_first { (for_sharers, for_loner) } else { (for_loner, for_sharers) }
}

// The largest home that has both a loner and a sharer. Most beds are at stake there.
fn home_in_dispute(problem: Problem, limits: [Limit], beds: [Bed]) -> HostId? {
  proved require have_known_absences(problem, beds) and have_known_hosts(beds, limits.size)
  claim if result is some(host) { host < limits.size }

  var has_sharer = List.filled(limits.size, false)
  for bed in beds {
    if bed.host is some(host) and not problem.lives_alone(bed.absence) { has_sharer[host] = true }
  }

  var largest: HostId? = none
  for bed in beds {
    host = bed.host else continue
    if not has_sharer[host] or not problem.lives_alone(bed.absence) { continue }
    if largest is some(other) and limits[other] >= limits[host] { continue }
    largest = host
  }

  largest
}

// Whether there are as many homes below this size as there are loners.
fn fit_in_smaller_homes(problem: Problem, limits: [Limit], beds: [Bed], size: Limit) -> Bool {
  beds.count(bed => problem.lives_alone(bed.absence)) <= limits.count(limit => 0 < limit < size)
}

// A ceiling on the night's cover. A matching can't see that a loner wastes its home's other beds.
pub fn most_covered(problem: Problem, limits: [Limit], beds: [Bed]) -> Size {
  proved require have_known_absences(problem, beds)
  proved require limits.size == problem.homes.size
  claim every other: List<Bed> {
    if is_rearrangement(other, beds)
        and are_within_limits(problem, limits, other)
        and have_no_clash(problem, other) {
      covered_count(other) <= result
    }
  }

  is_loner = List.filled_by(beds.size, at => is_apart_from_all(problem, beds, at))
  sharers = is_loner.count(is_one => not is_one)
  sizes: List<Size> = limits.map(limit => min(limit, beds.size))
  var most = beds.size
  for weight in Set.of(sizes).keys() {
    if weight == 0 { continue }

    // Say that a loner weighs this much, and a sharer weighs 1. A home's guests then weigh no more
    // than its room. Adding what the sharers lack gives the most that all could weigh as loners.
    ceiling = (total_room(sizes, weight) + i128(weight - 1) * sharers) / weight
    prove every other: List<Bed> {
      if is_rearrangement(other, beds)
          and are_within_limits(problem, limits, other)
          and have_no_clash(problem, other) {
        covered_count(other) <= ceiling
      }
    } by {
      weighing_gives_a_ceiling(other, is_loner, sizes, weight)
    }

    if ceiling < most { most = Size(ceiling) }
  }

  most
}

fn total_room(sizes: [Size], weight: Size) -> i128 {
  claim result == sizes.sum(size => room(size, weight))
  claim 0 <= result <= sizes.size * (1 << 56)

  var total = i128(0)
  for size in sizes {
    if size > 0 { total += max(size, weight) }
  }

  total
}

fn is_apart_from_all(problem: Problem, beds: [Bed], at: Size) -> Bool {
  proved require at < beds.size and have_known_absences(problem, beds)
  claim result == every other, bed in beds {
    other == at or problem.are_apart(beds[at].absence, bed.absence)
  }

  for other, bed in beds {
    if other != at and not problem.must_part(beds[at].absence, bed.absence) { return false }
  }

  true
}
