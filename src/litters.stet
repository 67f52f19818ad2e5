// Sorts one night's puppies into litters. Here a litter is any puppies that must all be kept apart
// from each other, whether or not they're related.
import ./one_night { Bed, have_known_absences }
import ./problem { Problem }

// A litter is known by the position of the bed that began it.
pub type LitterId = Size

pub spec fn are_litters(problem: Problem, beds: [Bed], litter_of: [LitterId]) -> Bool {
  litter_of.size == beds.size and every a in 0..beds.size {
    litter_of[a] < beds.size and every b in 0..beds.size {
      if a != b and litter_of[a] == litter_of[b] {
        problem.are_apart(beds[a].absence, beds[b].absence)
      }
    }
  }
}

// Returns a litter for each bed. If no puppy is in two of the roster's groups, the litters are
// those groups. Otherwise some puppies that must part may be in different litters.
pub fn find_litters(problem: Problem, beds: [Bed]) -> List<LitterId> {
  proved require have_known_absences(problem, beds)
  claim are_litters(problem, beds, result)

  litters_begun_by(problem, beds, List.filled_by(beds.size, at => at))
}

// The same, but where groups overlap it's the large ones that stay whole, wherever they're listed.
pub fn find_large_litters(problem: Problem, beds: [Bed]) -> List<LitterId> {
  proved require have_known_absences(problem, beds)
  claim are_litters(problem, beds, result)

  counts = beds.map(bed => beds.count(other => problem.must_part(bed.absence, other.absence)))
  positions: List<Size> = List.filled_by(beds.size, at => at)
  litters_begun_by(problem, beds, positions.sorted_by(at => -counts[at]))
}

// Each of `firsts` in turn begins a litter, unless it's in one already.
fn litters_begun_by(problem: Problem, beds: [Bed], firsts: [Size]) -> List<LitterId> {
  proved require have_known_absences(problem, beds)
  proved require every first in firsts { first < beds.size }
  claim are_litters(problem, beds, result)

  var litter_of: List<LitterId> = List.filled_by(beds.size, at => at)
  var has_litter = List.filled(beds.size, false)
  for first in firsts {
    invariant every at, litter in litter_of {
      litter == at or (litter < beds.size and has_litter[litter])
    }

    if replace(edit has_litter[first], true) { continue }

    var members: List<Size> = [first]
    for at in likely_littermates(problem, beds, first, has_litter) {
      invariant has_litter[first] and every member in members { member < beds.size }
      invariant every other, litter in litter_of {
        if litter == first {
          members.has(other)
        } else {
          litter == other or (litter < beds.size and has_litter[litter])
        }
      }

      if members.all(member => problem.must_part(beds[member].absence, beds[at].absence)) {
        members.push(at)
        litter_of[at] = first
        has_litter[at] = true
      }
    }
  }

  litter_of
}

// The puppies with no litter yet that must part from `first`. Any that must part from few of the
// others come last, or they would shut out the real litter.
fn likely_littermates(
  problem: Problem,
  beds: [Bed],
  first: Size,
  has_litter: [Bool],
) -> List<Size> {
  proved require has_litter.size == beds.size
  proved require first < beds.size and have_known_absences(problem, beds)
  claim every at in result { at < beds.size }

  apart = beds.filter(bed => problem.must_part(beds[first].absence, bed.absence))
  var ranked = List<(Int, Size)>()
  for at, bed in beds {
    if not has_litter[at] and problem.must_part(beds[first].absence, bed.absence) {
      ranked.push((-apart.count(other => problem.must_part(bed.absence, other.absence)), at))
    }
  }

  ranked.sorted().map(((_, at)) => at)
}
