// Finds beds for as many puppies as possible on one night, whatever that costs in handovers.
//
// If only littermates must be kept apart, this is a maximum matching in which a home takes one
// puppy from each litter. With groups that overlap it's NP-hard, so it's solved by branch and
// bound: match everyone, and if two who must part share a home, then either the first is banned
// from it, or all who must part from the first are. The search stops early if it reaches a ceiling.
part proofs/coverage

import bitset { BitSet }
import ./litters { LitterId, are_litters, find_large_litters, find_litters }
import ./loners
import ./one_night {
  Bed, is_rearrangement, are_within_limits, covered_count, is_fullest_on, guest_count,
  have_known_absences, have_known_hosts, have_no_clash, limits_on, obeys_rules_on, suits,
}
import ./nights { Night }
import ./problem { AbsenceId, Problem }
import ./roster { HostId, Limit }

// If `is_best`, no arrangement covers more puppies. Otherwise the search ran out of tries.
pub data Arrangement { beds: List<Bed>, is_best: Bool }

// A step of the search. Its beds are within the limits, but may put together two who must part.
type Branch {
  beds: List<Bed>,
  bans: List<Frozen<BitSet>>,  // For each home, the absences that it may not take.
}

// A search for a chain of moves. Puppies are known by the positions of their beds.
type ChainSearch {
  queue: Deque<Size>,  // The puppies that have yet to look for another bed.
  pushed_by: List<Size?>,  // For each puppy, one that could have its bed.
  is_full: List<Bool>,  // For each home, whether it was found full and all its guests were pushed.
}

// `start` has a Bed for every puppy that's away. It's returned as it is unless more puppies can be
// covered, and its standing beds never change.
pub fn fullest(
  problem: Problem,
  night: Night,
  start: [Bed],
  max_tries: Size = 5000,
) -> Arrangement {
  proved require obeys_rules_on(problem, night, start)
  claim is_rearrangement(result.beds, start) and obeys_rules_on(problem, night, result.beds)
  claim covered_count(result.beds) >= covered_count(start)
  claim if result.is_best { is_fullest_on(problem, night, result.beds) }

  if covered(start) == start.size { return Arrangement { beds: start, is_best: true } }

  limits = problem.homes.map(home => home.limit_on(night))
  litter_of = find_litters(problem, start)
  root = first_branch(problem, start)
  ceiling = root.ceiling(problem, limits)
  var best = copy start
  var branches: List<Branch> = [root]
  prove limits == limits_on(problem, night)
  for _ in 0..max_tries {
    invariant is_rearrangement(best, start) and obeys_rules_on(problem, night, best)
    invariant every branch in branches {
      is_rearrangement(branch.beds, start) and branch.fits(problem, limits)
    }

    // Any arrangement that beats the best so far is in a branch that's still to be tried.
    invariant covered_count(best) >= covered_count(start)
    invariant every other: List<Bed> {
      if is_rearrangement(other, start) and obeys_rules_on(problem, night, other) {
        covered_count(other) <= covered_count(best) or branches.any(branch => branch.allows(other))
      }
    }

    if covered(best) >= ceiling { break }

    next = branches.pop() else break
    branch = next.filled(problem, limits, litter_of)
    if covered(branch.beds) <= covered(best) { continue }

    halves = branch.split(problem, limits, litter_of) else {
      best = branch.beds
      continue
    }

    branches.push(halves.0)
    branches.push(halves.1)
  }

  Arrangement { beds: best, is_best: branches.is_empty() or covered(best) >= ceiling }
}

// Bans every puppy from the homes where one that it must part from has a standing bed. So no clash
// involves a standing bed, which branching couldn't take away.
fn first_branch(problem: Problem, start: [Bed]) -> Branch {
  proved require have_known_absences(problem, start) and have_known_hosts(start, problem.homes.size)
  proved require have_no_clash(problem, start)
  claim result.beds == start and result.bans.size == problem.homes.size
  claim every other: List<Bed> {
    if is_rearrangement(other, start) and have_no_clash(problem, other) { result.allows(other) }
  }

  var branch = Branch { beds: start, bans: List.filled(problem.homes.size, Frozen.of(BitSet())) }
  for standing in start {
    invariant branch.beds == start and branch.bans.size == problem.homes.size
    invariant every other: List<Bed> {
      if is_rearrangement(other, start) and have_no_clash(problem, other) { branch.allows(other) }
    }

    if not standing.is_standing { continue }
    host = standing.host else continue
    branch = branch.with_bans(host, other => problem.must_part(standing.absence, other))
  }

  branch
}

// No arrangement in the branch covers more puppies than this.
fn Branch.ceiling(self, problem: Problem, limits: [Limit]) -> Size {
  proved require limits.size == problem.homes.size and are_within_limits(problem, limits, @beds)
  claim every other: List<Bed> {
    if @has(problem, limits, other) { covered_count(other) <= result }
  }

  matched = @filled(problem, limits, find_large_litters(problem, @beds))
  min(covered(matched.beds), loners.most_covered(problem, limits, @beds))
}

// Returns two branches that each rule out one clash, or none if there's no clash. The second is the
// one to try first.
fn Branch.split(
  self,
  problem: Problem,
  limits: [Limit],
  litter_of: [LitterId],
) -> (Branch, Branch)? {
  proved require @fits(problem, limits) and are_litters(problem, @beds, litter_of)
  claim if result is none { have_no_clash(problem, @beds) }
  claim if result is some((a, b)) { @is_split_into(problem, limits, a, b) }

  // A home is either for a loner or for puppies that can share. Deciding that for one puppy at a
  // time would use up the tries.
  if loners.home_in_dispute(problem, limits, @beds) is some(home) {
    for_sharers = @with_bans(home, other => problem.lives_alone(other))
    for_loner =
      @with_bans(home, other => not problem.lives_alone(other)).filled(problem, limits, litter_of)
    is_loner_first = covered(for_loner.beds) == covered(@beds)
      and not loners.fit_in_smaller_homes(problem, limits, @beds, limits[home])
    return if is_loner_first { (for_sharers, for_loner) } else { (for_loner, for_sharers) }
  }

  (absence, host) = try first_clash(problem, @beds)
  without_it = @with_bans(host, other => other == absence)
  (without_it, @with_bans(host, other => problem.must_part(absence, other)))
}

fn covered(beds: [Bed]) -> Size { beds.count(bed => bed.host is not none) }

// The positions of each home's beds, in order.
fn guests_by_home(beds: [Bed], home_count: Size) -> List<List<Size>> {
  proved require have_known_hosts(beds, home_count)
  claim result.size == home_count and are_guests_of(result, beds)

  var guests = List.filled(home_count, List<Size>())
  for at, bed in beds {
    if bed.host is some(host) { guests[host].push(at) }
  }

  guests
}

// A puppy that shares a home with one that it must part from, and that home.
fn first_clash(problem: Problem, beds: [Bed]) -> (AbsenceId, HostId)? {
  proved require have_known_absences(problem, beds) and have_known_hosts(beds, problem.homes.size)
  claim if result is none { have_no_clash(problem, beds) }
  claim if result is some((absence, host)) {
    absence < problem.absences.size and host < problem.homes.size
  }

  guests = guests_by_home(beds, problem.homes.size)
  for bed in beds {
    host = bed.host else continue
    if guests[host].any(guest => problem.must_part(bed.absence, beds[guest].absence)) {
      return (bed.absence, host)
    }
  }

  none
}

fn Branch.is_banned(self, absence: AbsenceId, host: HostId) -> Bool {
  @bans.get(host) is some(banned) and banned.has(absence)
}

// This is inline so that `is_banned` is proved not to panic for these beds.
inline fn Branch.with_bans(take self, host: HostId, is_banned: fn(AbsenceId) -> Bool) -> Branch {
  proved require host < @bans.size
  claim is_rearrangement(result.beds, old @beds)
  claim every at, bed in old @beds {
    is_evicted = bed.host == host and not bed.is_standing and is_banned(bed.absence)
    result.beds[at].host == if is_evicted { none } else { bed.host }
  }

  claim result.bans.size == (old @bans).size
  claim every absence: AbsenceId, home: HostId {
    if result.is_banned(absence, home) {
      (old self).is_banned(absence, home) or (home == host and is_banned(absence))
    }
  }

  var banned = copy @bans[host].value
  for edit bed in @beds {
    if bed.is_standing or not is_banned(bed.absence) { continue }
    banned.add(bed.absence)
    if bed.host == host { bed.host = none }
  }

  @bans[host] = Frozen.of(banned)
  self
}

// Covers as many puppies as it can, but only keeps littermates apart. So no arrangement that obeys
// the rules and the bans covers more.
fn Branch.filled(take self, problem: Problem, limits: [Limit], litter_of: [LitterId]) -> Branch {
  proved require limits.size == problem.homes.size and are_within_limits(problem, limits, @beds)
  proved require are_litters(problem, @beds, litter_of)
  claim is_rearrangement(result.beds, old @beds) and are_within_limits(problem, limits, result.beds)
  claim identical(result.bans, old @bans) and result.is_full(problem, limits)

  while @cover_one_more(problem, limits, litter_of) {}

  self
}

// Searches breadth first for the shortest chain of moves that ends at a spare bed, and makes them.
// Returns false if there's none.
fn Branch.cover_one_more(
  edit self,
  problem: Problem,
  limits: [Limit],
  litter_of: [LitterId],
) -> Bool {
  proved require limits.size == problem.homes.size and are_within_limits(problem, limits, @beds)
  proved require are_litters(problem, @beds, litter_of)
  claim is_rearrangement(@beds, old @beds) and are_within_limits(problem, limits, @beds)
  claim identical(@bans, old @bans)
  claim result or @is_full(problem, limits)

  guests = guests_by_home(@beds, limits.size)
  var queue = Deque<Size>()
  for at, bed in @beds {
    invariant every done, earlier in @beds[..at] {
      if earlier.host is none { queue.items().has(done) }
    }

    if bed.host is none { queue.push_back(at) }
  }

  var search = ChainSearch {
    queue,
    pushed_by: List.filled(@beds.size, none),
    is_full: List.filled(limits.size, false),
  }

  // For each litter, the homes where one of it has looked. The next would find nothing new there.
  var seen_by = List.filled(@beds.size, BitSet())
  while search.queue.pop_front() is some(at) {
    invariant search.is_sound(problem, limits, @beds)
    invariant @has_searched_all(litter_of, search, seen_by)
    invariant every other in 0..@beds.size {
      if search.is_done_with(@beds, other) {
        @has_tried_all(problem, limits, litter_of, search, other)
      }
    }

    if @beds[at].is_standing { continue }

    absence = @beds[at].absence
    litter = litter_of[at]
    hosts = problem.absences[absence].allowed_hosts
    for tried, host in hosts {
      invariant search.is_sound(problem, limits, @beds)
      invariant @has_searched_all(litter_of, search, seen_by)
      invariant every done in hosts[..tried] { @has_tried(limits, litter_of, search, at, done) }
      invariant every other in 0..@beds.size {
        if other != at and search.is_done_with(@beds, other) {
          @has_tried_all(problem, limits, litter_of, search, other)
        }
      }

      if seen_by[litter].has(host) or limits[host] == 0 or search.is_full[host] { continue }
      if @is_banned(absence, host) { continue }
      seen_by[litter].add(host)

      // A littermate's bed is the only one to be had here, however many are spare.
      if guests[host].first_where(guest => litter_of[guest] == litter) is some(littermate) {
        search.push_out([littermate], at)
      } else if guests[host].size >= limits[host] {
        search.push_out(guests[host], at)
        search.is_full[host] = true
      } else {
        @move_into(host, at, search.pushed_by, proof_only(problem))
        return true
      }
    }
  }

  proof no_chain_means_full(self, problem, limits, litter_of, search)
  false
}

// Has `guests` look for other beds so that `pusher` can have one of theirs. None looks twice.
fn ChainSearch.push_out(edit self, guests: [Size], pusher: Size) {
  proved require every guest in guests { guest < @pushed_by.size }
  claim @has_pushed(old self, guests, pusher)

  for guest in guests {
    if @pushed_by[guest] is not none { continue }
    @pushed_by[guest] = pusher
    @queue.push_back(guest)
  }
}

// Each puppy that moves frees a bed for the one that pushed it, back to the one that had none.
fn Branch.move_into(
  edit self,
  spare: HostId,
  last: Size,
  take pushed_by: List<Size?>,
  problem: ProofOnly<Problem>,
) {
  proved require could_have(problem, @beds, last, spare)
  proved require are_suited(problem, @beds, pushed_by)
  claim is_rearrangement(@beds, old @beds) and identical(@bans, old @bans)
  claim every host: HostId {
    guest_count(@beds, host) <= guest_count(old @beds, host) + Int(host == spare)
  }

  claim are_moved_suitably(problem, @beds, old @beds)

  var mover: Size? = last, vacant: HostId? = spare
  while mover is some(at) {
    invariant is_rearrangement(@beds, old @beds) and are_suited(problem, @beds, pushed_by)
    invariant if mover is some(next) { could_have(problem, @beds, next, vacant) }
    invariant every other: HostId {
      guest_count(@beds, other) + Int(vacant == other)
        == guest_count(old @beds, other) + Int(other == spare)
    }

    vacant = replace(edit @beds[at].host, vacant)
    mover = pushed_by[at].take()
  }
}
