// Sorts one night's puppies into litters. Here a litter is any puppies that must all be kept apart
// from each other, whether or not they're related.
import ./one_night { Bed }
import ./problem { Problem }

// A litter is known by the position of its first bed.
pub type LitterId = Size

pub spec fn are_litters(problem: Problem, beds: [Bed], litter_of: [LitterId]) -> Bool {
  litter_of.size == beds.size and every a in 0..beds.size {
    every b in 0..beds.size {
      if a != b and litter_of[a] == litter_of[b] {
        problem.are_apart(beds[a].absence, beds[b].absence)
      }
    }
  }
}

// Returns a litter for each bed. If no puppy is in two of the roster's groups, the litters are
// those groups. Otherwise some puppies that must part may be in different litters.
pub fn find_litters(problem: Problem, beds: [Bed]) -> List<LitterId> {
  proved require every bed in beds { bed.absence < problem.absences.size }
  claim are_litters(problem, beds, result)

  var litter_of: List<LitterId> = List.filled_by(beds.size, at => at)
  for first in 0..beds.size {
    invariant are_litters(problem, beds, litter_of)
    invariant every at, litter in litter_of { litter == at or litter < first }

    if litter_of[first] != first { continue }

    var members: List<Size> = [first]
    for at in likely_littermates(problem, beds, first) {
      invariant are_litters(problem, beds, litter_of)
      invariant every member in members { member < beds.size }
      invariant every other, litter in litter_of {
        if litter == first { members.has(other) } else { litter == other or litter < first }
      }

      if litter_of[at] != at { continue }
      if members.all(member => problem.must_part(beds[member].absence, beds[at].absence)) {
        members.push(at)
        litter_of[at] = first
      }
    }
  }

  litter_of
}

// The later puppies that must part from `first`. Any that must part from few of the others come
// last, or they would shut out the real litter.
fn likely_littermates(problem: Problem, beds: [Bed], first: Size) -> List<Size> {
  proved require first < beds.size and every bed in beds { bed.absence < problem.absences.size }
  claim every at in result { first < at < beds.size }

  apart = beds.filter(bed => problem.must_part(beds[first].absence, bed.absence))
  var ranked = List<(Int, Size)>()
  for at, bed in beds {
    if at > first and apart.has(bed) {
      ranked.push((-apart.count(other => problem.must_part(bed.absence, other.absence)), at))
    }
  }

  ranked.sorted().map(((_, at)) => at)
}
