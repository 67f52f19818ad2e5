// Why weighing the puppies gives a ceiling on cover.
part of weighing

// The most that one home's guests can weigh.
spec fn room(size: Int, weight: Int) -> Int {
  if size > 0 { max(size, weight) } else { 0 }
}

// No home has more guests than its size, and no solitary puppy has company.
spec fn fit(beds: [Bed], is_solitary: [Bool], sizes: [Size]) -> Bool {
  is_solitary.size == beds.size
    and every host, size in sizes { guest_count(beds, host) <= size }
    and every at, bed in beds {
      if bed.host is some(host) {
        host < sizes.size and every other in 0..beds.size {
          if is_solitary[at] and other != at { beds[other].host != host }
        }
      }
    }
}

// How many puppies are in the first `count` homes.
spec fn guests_below(beds: [Bed], count: Int) -> Int {
  beds.count(bed => bed.host is some(host) and host < count)
}

// How many sociable puppies are in the homes from `first` up to `end`.
spec fn sociable_in(beds: [Bed], is_solitary: [Bool], first: Int, end: Int) -> Int {
  range_list(0, beds.size).count(at => {
    is_solitary.get(at) == false
      and beds.get(at) is some(bed)
      and bed.host is some(host)
      and first <= host < end
  })
}

proof fn weighing_gives_a_ceiling(beds: [Bed], is_solitary: [Bool], sizes: [Size], weight: Int) {
  require fit(beds, is_solitary, sizes), weight >= 1
  claim weight * covered_count(beds)
    <= sizes.sum(size => room(size, weight))
      + (weight - 1) * is_solitary.count(is_one => not is_one)

  weigh_homes(beds, is_solitary, sizes, weight, sizes.size)
  prove sociable_in(beds, is_solitary, 0, sizes.size) <= is_solitary.count(is_one => not is_one)
}

proof fn weigh_homes(beds: [Bed], is_solitary: [Bool], sizes: [Size], weight: Int, count: Int) {
  require fit(beds, is_solitary, sizes), weight >= 1, 0 <= count <= sizes.size
  claim weight * guests_below(beds, count)
    <= sizes[..count].sum(size => room(size, weight))
      + (weight - 1) * sociable_in(beds, is_solitary, 0, count)

  if count > 0 {
    host = count - 1
    weigh_homes(beds, is_solitary, sizes, weight, host)
    weigh_home(beds, is_solitary, sizes, weight, host)
    prove guests_below(beds, count) == guests_below(beds, host) + guest_count(beds, host)
    prove sociable_in(beds, is_solitary, 0, count)
      == sociable_in(beds, is_solitary, 0, host) + sociable_in(beds, is_solitary, host, count)
  }
}

proof fn weigh_home(beds: [Bed], is_solitary: [Bool], sizes: [Size], weight: Int, host: Int) {
  require fit(beds, is_solitary, sizes), weight >= 1, 0 <= host < sizes.size
  claim weight * guest_count(beds, host)
    <= room(sizes[host], weight) + (weight - 1) * sociable_in(beds, is_solitary, host, host + 1)

  here = range_list(0, beds.size).filter(at => {
    beds.get(at) is some(bed) and bed.host is some(taken) and taken == host
  })

  prove here.size == guest_count(beds, host)

  // Either a solitary puppy is the only guest, or all of the guests are sociable.
  if here.first_where(at => is_solitary.get(at) == true) is some(solitary) {
    pigeonhole(here, at => at, [solitary])
    prove guest_count(beds, host) == 1
  } else {
    prove sociable_in(beds, is_solitary, host, host + 1) == here.size
  }
}
