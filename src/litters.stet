// Sorts one night's puppies into litters. Here a litter is any puppies that must all be kept apart
// from each other, whether or not they're related.
//
// A matching keeps only littermates apart, so any litters give a true bound on cover, and larger
// ones usually give a tighter one. Each puppy is in just one litter, so where groups overlap
// there's a choice of which to keep whole. The search makes that choice in two ways, for two
// purposes.
import ./one_night { Bed, have_known_absences }
import ./problem { Problem }

// A litter is known by the position of the bed that began it.
pub type LitterId = Size

pub spec fn are_litters(problem: Problem, beds: [Bed], litter_of: [LitterId]) -> Bool {
  litter_of.size == beds.size and every a in 0..beds.size {
    litter_of[a] < beds.size and every b in 0..beds.size {
      if a != b and litter_of[a] == litter_of[b] {
        problem.are_apart(beds[a].absence, beds[b].absence)
      }
    }
  }
}

// Returns a litter for each bed, beginning them in the beds' order. If no puppy is in two of the
// roster's groups and all can live with dogs, the litters are those groups. Otherwise some puppies
// that must part may be in different litters. A loner could join any litter, but is in only one.
//
// Every branch is matched with these, so they decide which of several equally good plans is
// printed.
pub fn find_litters(problem: Problem, beds: [Bed]) -> List<LitterId> {
  proved require have_known_absences(problem, beds)
  claim are_litters(problem, beds, result)

  litters_begun_by(problem, beds, List.filled_by(beds.size, at => at))
}

// The same, but where groups overlap it's the large ones that stay whole, wherever they're listed.
//
// These are only for the night's ceiling, so they can end the search early but never change its
// plan. `find_litters` may break up a large group, such as all the males, for the sake of a small
// one that begins sooner. Its matchings then can't see that the large group is short of homes.
pub fn find_large_litters(problem: Problem, beds: [Bed]) -> List<LitterId> {
  proved require have_known_absences(problem, beds)
  claim are_litters(problem, beds, result)

  counts = beds.map(bed => beds.count(other => problem.must_part(bed.absence, other.absence)))
  positions: List<Size> = List.filled_by(beds.size, at => at)
  litters_begun_by(problem, beds, positions.sorted_by(at => -counts[at]))
}

// Each of `firsts` in turn begins a litter, unless it's in one already.
fn litters_begun_by(problem: Problem, beds: [Bed], firsts: [Size]) -> List<LitterId> {
  proved require have_known_absences(problem, beds)
  proved require every first in firsts { first < beds.size }
  claim are_litters(problem, beds, result)

  var litter_of: List<LitterId> = List.filled_by(beds.size, at => at)
  var has_litter = List.filled(beds.size, false)
  for first in firsts {
    invariant every at, litter in litter_of {
      litter == at or (litter < beds.size and has_litter[litter])
    }

    if replace(edit has_litter[first], true) { continue }

    var members: List<Size> = [first]
    for at in likely_littermates(problem, beds, first, has_litter) {
      invariant has_litter[first] and every member in members { member < beds.size }
      invariant every other, litter in litter_of {
        if litter == first {
          members.has(other)
        } else {
          litter == other or (litter < beds.size and has_litter[litter])
        }
      }

      if members.all(member => problem.must_part(beds[member].absence, beds[at].absence)) {
        members.push(at)
        litter_of[at] = first
        has_litter[at] = true
      }
    }
  }

  litter_of
}

// The puppies with no litter yet that must part from `first`. Any that must part from few of the
// others come last, or they would shut out the real litter.
fn likely_littermates(
  problem: Problem,
  beds: [Bed],
  first: Size,
  has_litter: [Bool],
) -> List<Size> {
  proved require has_litter.size == beds.size
  proved require first < beds.size and have_known_absences(problem, beds)
  claim every at in result { at < beds.size }

  apart = beds.filter(bed => problem.must_part(beds[first].absence, bed.absence))
  var ranked = List<(Int, Size)>()
  for at, bed in beds {
    if not has_litter[at] and problem.must_part(beds[first].absence, bed.absence) {
      ranked.push((-apart.count(other => problem.must_part(bed.absence, other.absence)), at))
    }
  }

  ranked.sorted().map(((_, at)) => at)
}
