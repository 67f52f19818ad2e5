// Why a search that finds no chain of moves has covered as many puppies as it can.
part of matching

spec fn could_have(problem: Problem, beds: [Bed], at: Size, place: HostId?) -> Bool {
  at < beds.size
    and not beds[at].is_standing
    and if place is some(host) { suits(problem, beds[at].absence, host) }
}

// Each bed suits the puppy that pushes for it.
spec fn are_suited(problem: Problem, beds: [Bed], pushed_by: [Size?]) -> Bool {
  pushed_by.size == beds.size and every at, bed in beds {
    if pushed_by[at] is some(pusher) { could_have(problem, beds, pusher, bed.host) }
  }
}

spec fn are_moved_suitably(problem: Problem, beds: [Bed], before: [Bed]) -> Bool {
  beds.size == before.size and every at, bed in beds {
    bed.host == before[at].host or could_have(problem, beds, at, bed.host)
  }
}

spec fn ChainSearch.is_pushed(self, at: Int) -> Bool {
  0 <= at < @pushed_by.size and @pushed_by[at] is not none
}

spec fn is_in_full_home(bed: Bed, is_home_full: [Bool]) -> Bool {
  bed.host is some(host) and host < is_home_full.size and is_home_full[host]
}

// What the search has noted so far is true of the beds.
spec fn ChainSearch.is_sound(self, problem: Problem, limits: [Limit], beds: [Bed]) -> Bool {
  are_suited(problem, beds, @pushed_by)
    and every queued in @queue.items() { queued < beds.size }
    and @is_home_full.size == limits.size
    and every host, limit in limits {
      if @is_home_full[host] { guest_count(beds, host) >= limit }
    }
    and every at, bed in beds {
      if is_in_full_home(bed, @is_home_full) { @is_pushed(at) }
    }
}

// All that has changed is that those of `guests` that weren't yet pushed now are, and are queued.
spec fn ChainSearch.has_pushed(self, before: ChainSearch, guests: [Size], pusher: Size) -> Bool {
  @is_home_full == before.is_home_full
    and @pushed_by.size == before.pushed_by.size
    and every guest in guests { @is_pushed(guest) }
    and every at in 0..@pushed_by.size {
      @pushed_by[at] == before.pushed_by[at]
        or (@pushed_by[at] == pusher and guests.has(at) and @queue.items().has(at))
    }
    and every queued in before.queue.items() { @queue.items().has(queued) }
    and every queued in @queue.items() { before.queue.items().has(queued) or guests.has(queued) }
}

// The puppy has no bed or was pushed, and has had its turn to look for another.
spec fn ChainSearch.is_done_with(self, beds: [Bed], at: Size) -> Bool {
  at < beds.size and (beds[at].host is none or @is_pushed(at)) and not @queue.items().has(at)
}

spec fn has_tried(
  branch: Branch,
  limits: [Limit],
  litter_of: [LitterId],
  search: ChainSearch,
  at: Size,
  host: HostId,
) -> Bool {
  if at >= branch.beds.size or litter_of.size != branch.beds.size { return false }
  limits.get(host) == 0
    or branch.is_banned(branch.beds[at].absence, host)
    or has_searched(branch, litter_of, search, litter_of[at], host)
}

// Every guest here that could make room for one of this litter has been pushed.
spec fn has_searched(
  branch: Branch,
  litter_of: [LitterId],
  search: ChainSearch,
  litter: Int,
  host: HostId,
) -> Bool {
  litter_of.size == branch.beds.size
    and (search.is_home_full.get(host) == true or any guest, bed in branch.beds {
      bed.host == host and litter_of[guest] == litter and search.is_pushed(guest)
    })
}

spec fn has_searched_all(
  branch: Branch,
  litter_of: [LitterId],
  search: ChainSearch,
  seen_by: [BitSet],
) -> Bool {
  seen_by.size == branch.beds.size and every litter, seen in seen_by {
    every host: HostId {
      if seen.has(host) { has_searched(branch, litter_of, search, litter, host) }
    }
  }
}

spec fn has_tried_all(
  branch: Branch,
  problem: Problem,
  limits: [Limit],
  litter_of: [LitterId],
  search: ChainSearch,
  at: Size,
) -> Bool {
  bed = branch.beds.get(at) else return false
  absence = problem.absences.get(bed.absence) else return false
  bed.is_standing or every host in absence.allowed_hosts {
    has_tried(branch, limits, litter_of, search, at, host)
  }
}

// The full homes can take no more. Anywhere else, a puppy that looked for a bed can only replace a
// littermate that did too, and the puppies that didn't look have beds already.
proof fn no_chain_means_fullest(
  branch: Branch,
  problem: Problem,
  limits: [Limit],
  litter_of: [LitterId],
  search: ChainSearch,
) {
  require are_litters(problem, branch.beds, litter_of)
  require search.is_sound(problem, limits, branch.beds)
  require every at, bed in branch.beds {
    if bed.host is none or search.is_pushed(at) {
      has_tried_all(branch, problem, limits, litter_of, search, at)
    }
  }

  claim branch.is_fullest(problem, limits)

  prove every other: List<Bed> {
    if branch.has(problem, limits, other) { covered_count(other) <= covered_count(branch.beds) }
  } by {
    full_homes_take_no_more(other, branch.beds, search.is_home_full, search.is_home_full.size)

    prove every at, bed in other {
      if bed.host is some(host)
          and bed.host != branch.beds[at].host
          and (branch.beds[at].host is none or search.is_pushed(at)) {
        has_tried(branch, limits, litter_of, search, at, host)
      }
    }

    other_homes_take_no_more(other, branch.beds, litter_of, search)
    count_both_kinds_of_home(other, search.is_home_full)
    count_both_kinds_of_home(branch.beds, search.is_home_full)
  }
}

// How many puppies are in a full home, among the first `count` homes.
spec fn in_full_homes(beds: [Bed], is_home_full: [Bool], count: Int) -> Int {
  beds.count(bed => bed.host is some(host) and host < count and is_in_full_home(bed, is_home_full))
}

spec fn host_at(beds: [Bed], at: Int) -> HostId? { (try beds.get(at)).host }

// The puppies that have beds anywhere else.
spec fn in_other_homes(beds: [Bed], is_home_full: [Bool]) -> [Int] {
  range_list(0, beds.size).filter(at => {
    beds.get(at) is some(bed) and bed.host is not none and not is_in_full_home(bed, is_home_full)
  })
}

proof fn count_both_kinds_of_home(beds: [Bed], is_home_full: [Bool]) {
  claim covered_count(beds)
    == in_full_homes(beds, is_home_full, is_home_full.size)
      + in_other_homes(beds, is_home_full).size

  prove in_other_homes(beds, is_home_full).size
    == beds.count(bed => bed.host is not none and not is_in_full_home(bed, is_home_full))
}

proof fn full_homes_take_no_more(other: [Bed], beds: [Bed], is_home_full: [Bool], count: Int) {
  require 0 <= count <= is_home_full.size
  require every host in 0..count {
    if is_home_full[host] { guest_count(other, host) <= guest_count(beds, host) }
  }

  claim in_full_homes(other, is_home_full, count) <= in_full_homes(beds, is_home_full, count)

  if count > 0 {
    full_homes_take_no_more(other, beds, is_home_full, count - 1)
    one_more_home(other, is_home_full, count - 1)
  }
}

proof fn one_more_home(beds: [Bed], is_home_full: [Bool], host: Int) {
  require 0 <= host < is_home_full.size
  claim in_full_homes(beds, is_home_full, host + 1)
    == in_full_homes(beds, is_home_full, host)
      + if is_home_full[host] { guest_count(beds, host) } else { 0 }
}

// A puppy that looked for a bed holds its litter's place in a home. Any other holds only its own.
spec fn ChainSearch.place_held(
  self,
  beds: [Bed],
  litter_of: [LitterId],
  at: Int,
  host: HostId?,
) -> (HostId?, Int) {
  if host_at(beds, at) is none or @is_pushed(at) {
    (host, litter_of.get(at) else 0)
  } else {
    (none, at)
  }
}

proof fn other_homes_take_no_more(
  other: [Bed],
  beds: [Bed],
  litter_of: [LitterId],
  search: ChainSearch,
) {
  require other.size == beds.size, litter_of.size == beds.size
  require every a in 0..other.size {
    every b in 0..a {
      if other[a].host is not none and other[a].host == other[b].host {
        litter_of[a] != litter_of[b]
      }
    }
  }

  require every at, bed in beds {
    if is_in_full_home(bed, search.is_home_full) { search.is_pushed(at) }
  }

  require every at, bed in other {
    if bed.host is not none
        and bed.host != beds[at].host
        and not is_in_full_home(bed, search.is_home_full)
        and (beds[at].host is none or search.is_pushed(at)) {
      any guest in 0..beds.size {
        beds[guest].host == bed.host
          and litter_of[guest] == litter_of[at]
          and search.is_pushed(guest)
      }
    }
  }

  claim in_other_homes(other, search.is_home_full).size
    <= in_other_homes(beds, search.is_home_full).size

  pigeonhole(
    in_other_homes(other, search.is_home_full),
    at => search.place_held(beds, litter_of, at, host_at(other, at)),
    in_other_homes(beds, search.is_home_full)
      .map(at => search.place_held(beds, litter_of, at, host_at(beds, at))),
  )
}
