// Why counting a loner as several puppies gives a ceiling on cover.
part of loners

// The most that one home's guests can weigh.
spec fn room(size: Int, weight: Int) -> Int {
  if size > 0 { max(size, weight) } else { 0 }
}

// No home has more guests than its size, and no loner has company.
spec fn fit(beds: [Bed], is_loner: [Bool], sizes: [Size]) -> Bool {
  is_loner.size == beds.size
    and every host, size in sizes { guest_count(beds, host) <= size }
    and every at, bed in beds {
      if bed.host is some(host) {
        host < sizes.size and every other in 0..beds.size {
          if is_loner[at] and other != at { beds[other].host != host }
        }
      }
    }
}

// How many puppies are in the first `count` homes.
spec fn guests_below(beds: [Bed], count: Int) -> Int {
  beds.count(bed => bed.host is some(host) and host < count)
}

// How many sharers are in the homes from `first` up to `end`.
spec fn sharers_in(beds: [Bed], is_loner: [Bool], first: Int, end: Int) -> Int {
  range_list(0, beds.size).count(at => {
    is_loner.get(at) == false
      and beds.get(at) is some(bed)
      and bed.host is some(host)
      and first <= host < end
  })
}

proof fn weighing_gives_a_ceiling(beds: [Bed], is_loner: [Bool], sizes: [Size], weight: Int) {
  require fit(beds, is_loner, sizes), weight >= 1
  claim weight * covered_count(beds)
    <= sizes.sum(size => room(size, weight)) + (weight - 1) * is_loner.count(is_one => not is_one)

  weigh_homes(beds, is_loner, sizes, weight, sizes.size)
  prove sharers_in(beds, is_loner, 0, sizes.size) <= is_loner.count(is_one => not is_one)
}

proof fn weigh_homes(beds: [Bed], is_loner: [Bool], sizes: [Size], weight: Int, count: Int) {
  require fit(beds, is_loner, sizes), weight >= 1, 0 <= count <= sizes.size
  claim weight * guests_below(beds, count)
    <= sizes[..count].sum(size => room(size, weight))
      + (weight - 1) * sharers_in(beds, is_loner, 0, count)

  if count > 0 {
    host = count - 1
    weigh_homes(beds, is_loner, sizes, weight, host)
    weigh_home(beds, is_loner, sizes, weight, host)
    prove guests_below(beds, count) == guests_below(beds, host) + guest_count(beds, host)
    prove sharers_in(beds, is_loner, 0, count)
      == sharers_in(beds, is_loner, 0, host) + sharers_in(beds, is_loner, host, count)
  }
}

proof fn weigh_home(beds: [Bed], is_loner: [Bool], sizes: [Size], weight: Int, host: Int) {
  require fit(beds, is_loner, sizes), weight >= 1, 0 <= host < sizes.size
  claim weight * guest_count(beds, host)
    <= room(sizes[host], weight) + (weight - 1) * sharers_in(beds, is_loner, host, host + 1)

  here = range_list(0, beds.size).filter(at => {
    beds.get(at) is some(bed) and bed.host is some(taken) and taken == host
  })

  prove here.size == guest_count(beds, host)

  // Either a loner is the only guest, or all of the guests are sharers.
  if here.first_where(at => is_loner.get(at) == true) is some(loner) {
    pigeonhole(here, at => at, [loner])
    prove guest_count(beds, host) == 1
  } else {
    prove sharers_in(beds, is_loner, host, host + 1) == here.size
  }
}
