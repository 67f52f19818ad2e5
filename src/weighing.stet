// A ceiling on one night's cover, for when some puppies each take up a whole home. A matching can't
// see the beds that they waste, so without this the search would go on looking for a way to use
// them.
//
// A puppy is *solitary* if it must part from every other that's away that night, and *sociable* if
// not. Every loner (loners.stet) is solitary, but a puppy's groups can make it so too. All that
// matters here is that it has no company, and each one that's counted can only lower the ceiling.
//
// Say that a solitary puppy weighs W, and a sociable one weighs 1. A home with N beds holds either
// one solitary puppy or up to N sociable ones, so its guests weigh at most the larger of W and N,
// which is its *room*. If each sociable guest is then given W - 1 more, every guest weighs W, so
//
//     W * covered <= total room + (W - 1) * sociable puppies
//
// For example, two homes of three beds seem to be enough for two solitary puppies and three
// sociable ones. But with W = 3 the right side is 6 + 2 * 3, so at most four of the five are
// covered.
part proofs/weighing

import ./one_night {
  Bed, are_within_limits, covered_count, guest_count, have_known_absences, have_no_clash,
  is_rearrangement,
}
import ./problem { Problem }
import ./roster { Limit }

// No arrangement of these puppies that obeys the rules covers more than this.
pub fn most_covered(problem: Problem, limits: [Limit], beds: [Bed]) -> Size {
  proved require have_known_absences(problem, beds)
  proved require limits.size == problem.homes.size
  claim every other: List<Bed> {
    if is_rearrangement(other, beds)
        and are_within_limits(problem, limits, other)
        and have_no_clash(problem, other) {
      covered_count(other) <= result
    }
  }

  is_solitary = List.filled_by(beds.size, at => is_apart_from_all(problem, beds, at))
  sociable = is_solitary.count(is_one => not is_one)

  // A limit can be any Int, but beds beyond one for each puppy make no difference.
  sizes: List<Size> = limits.map(limit => min(limit, beds.size))
  var most = beds.size

  // Any weight gives a true ceiling. Between two of the homes' sizes it only rises or only falls,
  // so just those sizes are tried.
  for weight in Set.of(sizes).keys() {
    if weight == 0 { continue }

    ceiling = (total_room(sizes, weight) + i128(weight - 1) * sociable) / weight
    prove every other: List<Bed> {
      if is_rearrangement(other, beds)
          and are_within_limits(problem, limits, other)
          and have_no_clash(problem, other) {
        covered_count(other) <= ceiling
      }
    } by {
      weighing_gives_a_ceiling(other, is_solitary, sizes, weight)
    }

    if ceiling < most { most = Size(ceiling) }
  }

  most
}

// The most that the guests of all the homes can weigh.
fn total_room(sizes: [Size], weight: Size) -> i128 {
  claim result == sizes.sum(size => room(size, weight))

  // Each home's room is a Size. This shows that neither the total nor the ceiling can overflow.
  claim 0 <= result <= sizes.size * Size.largest()

  var total = i128(0)
  for size in sizes {
    if size > 0 { total += max(size, weight) }
  }

  total
}

fn is_apart_from_all(problem: Problem, beds: [Bed], at: Size) -> Bool {
  proved require at < beds.size and have_known_absences(problem, beds)
  claim result == every other, bed in beds {
    other == at or problem.are_apart(beds[at].absence, bed.absence)
  }

  for other, bed in beds {
    if other != at and not problem.must_part(beds[at].absence, bed.absence) { return false }
  }

  true
}
