// What one night's search knows about loners, which are the puppies that need a home to themselves.
part proofs/loners

import ./one_night {
  Bed, are_within_limits, covered_count, guest_count, have_known_absences, have_known_hosts,
  have_no_clash, is_rearrangement,
}
import ./problem { Problem }
import ./roster { HostId, Limit }

// The largest home in which a loner has company. Most beds are at stake there.
pub fn home_in_dispute(problem: Problem, limits: [Limit], beds: [Bed]) -> HostId? {
  proved require have_known_absences(problem, beds) and have_known_hosts(beds, limits.size)
  claim if result is some(host) { host < limits.size }

  var has_sharer = List.filled(limits.size, false)
  for bed in beds {
    if bed.host is some(host) and not problem.lives_alone(bed.absence) { has_sharer[host] = true }
  }

  var largest: HostId? = none
  for bed in beds {
    host = bed.host else continue
    if not has_sharer[host] or not problem.lives_alone(bed.absence) { continue }
    if largest is some(other) and limits[other] >= limits[host] { continue }
    largest = host
  }

  largest
}

// Whether there are as many homes below this size as there are loners.
pub fn fit_in_smaller_homes(problem: Problem, limits: [Limit], beds: [Bed], size: Limit) -> Bool {
  beds.count(bed => problem.lives_alone(bed.absence)) <= limits.count(limit => 0 < limit < size)
}

// A ceiling on the night's cover. A matching can't see that a loner wastes its home's other beds.
pub fn most_covered(problem: Problem, limits: [Limit], beds: [Bed]) -> Size {
  proved require have_known_absences(problem, beds)
  proved require limits.size == problem.homes.size
  claim every other: List<Bed> {
    if is_rearrangement(other, beds)
        and are_within_limits(problem, limits, other)
        and have_no_clash(problem, other) {
      covered_count(other) <= result
    }
  }

  is_loner = List.filled_by(beds.size, at => is_apart_from_all(problem, beds, at))
  sharers = is_loner.count(is_one => not is_one)
  sizes: List<Size> = limits.map(limit => min(limit, beds.size))
  var most = beds.size
  for weight in Set.of(sizes).keys() {
    if weight == 0 { continue }

    // Say that a loner weighs this much, and a sharer weighs 1. A home's guests then weigh no more
    // than its room. Adding what the sharers lack gives the most that all could weigh as loners.
    ceiling = (total_room(sizes, weight) + i128(weight - 1) * sharers) / weight
    prove every other: List<Bed> {
      if is_rearrangement(other, beds)
          and are_within_limits(problem, limits, other)
          and have_no_clash(problem, other) {
        covered_count(other) <= ceiling
      }
    } by {
      weighing_gives_a_ceiling(other, is_loner, sizes, weight)
    }

    if ceiling < most { most = Size(ceiling) }
  }

  most
}

fn total_room(sizes: [Size], weight: Size) -> i128 {
  claim result == sizes.sum(size => room(size, weight))
  claim 0 <= result <= sizes.size * (1 << 56)

  var total = i128(0)
  for size in sizes {
    if size > 0 { total += max(size, weight) }
  }

  total
}

fn is_apart_from_all(problem: Problem, beds: [Bed], at: Size) -> Bool {
  proved require at < beds.size and have_known_absences(problem, beds)
  claim result == every other, bed in beds {
    other == at or problem.are_apart(beds[at].absence, bed.absence)
  }

  for other, bed in beds {
    if other != at and not problem.must_part(beds[at].absence, bed.absence) { return false }
  }

  true
}
