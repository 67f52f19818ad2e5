// What one night's search knows about loners, which are the puppies that need a home to themselves.
import ./one_night { Bed }
import ./problem { Problem }
import ./roster { HostId, Limit }

// The largest home in which a loner has company. Most beds are at stake there.
pub fn home_in_dispute(problem: Problem, limits: [Limit], beds: [Bed]) -> HostId? {
  proved require every bed in beds {
    bed.absence < problem.absences.size and if bed.host is some(host) { host < limits.size }
  }

  claim if result is some(host) { host < limits.size }

  var has_sharer = List.filled(limits.size, false)
  for bed in beds {
    if bed.host is some(host) and not problem.lives_alone(bed.absence) { has_sharer[host] = true }
  }

  var largest: HostId? = none
  for bed in beds {
    host = bed.host else continue
    if not has_sharer[host] or not problem.lives_alone(bed.absence) { continue }
    if largest is some(other) and limits[other] >= limits[host] { continue }
    largest = host
  }

  largest
}

// Whether there are as many homes below this size as there are loners.
pub fn fit_in_smaller_homes(problem: Problem, limits: [Limit], beds: [Bed], size: Limit) -> Bool {
  beds.count(bed => problem.lives_alone(bed.absence)) <= limits.count(limit => 0 < limit < size)
}
