// Covers as many of one night's puppies as possible, if only littermates have to be kept apart.
//
// That's a maximum matching in which a home takes at most one puppy from each litter. It grows by
// chains of moves: a puppy with no bed pushes out another, who may push out a third, until one of
// them finds a spare bed. When there's no such chain, no more puppies can be covered.
part proofs/matching

import bitset { BitSet }
import ./branch { Branch }
import ./litters { LitterId, are_litters }
import ./one_night {
  Bed, are_within_limits, covered_count, guest_count, guests_by_home, is_rearrangement, suits,
}
import ./problem { Problem }
import ./roster { HostId, Limit }

// A search for a chain of moves. Puppies are known by the positions of their beds.
type ChainSearch {
  queue: Deque<Size>,        // The puppies that have yet to look for another bed.
  pushed_by: List<Size?>,    // For each puppy, one that could have its bed.
  is_home_full: List<Bool>,  // Whether each home was found full, and all its guests were pushed.
}

// Covers as many puppies as it can, but only keeps littermates apart. So no arrangement that obeys
// the rules and the bans covers more.
pub fn filled(
  take branch: Branch,
  problem: Problem,
  limits: [Limit],
  litter_of: [LitterId],
) -> Branch {
  proved require limits.size == problem.homes.size
    and are_within_limits(problem, limits, branch.beds)
  proved require are_litters(problem, branch.beds, litter_of)
  claim is_rearrangement(result.beds, old branch.beds)
    and are_within_limits(problem, limits, result.beds)
  claim identical(result.bans, old branch.bans) and result.is_fullest(problem, limits)

  while cover_one_more(edit branch, problem, limits, litter_of) {}

  branch
}

// Searches breadth first for the shortest chain of moves that ends at a spare bed, and makes them.
// Returns false if there's none.
fn cover_one_more(
  edit branch: Branch,
  problem: Problem,
  limits: [Limit],
  litter_of: [LitterId],
) -> Bool {
  proved require limits.size == problem.homes.size
    and are_within_limits(problem, limits, branch.beds)
  proved require are_litters(problem, branch.beds, litter_of)
  claim is_rearrangement(branch.beds, old branch.beds)
    and are_within_limits(problem, limits, branch.beds)
  claim identical(branch.bans, old branch.bans)
  claim result or branch.is_fullest(problem, limits)

  guests = guests_by_home(branch.beds, limits.size)
  var queue = Deque<Size>()
  for at, bed in branch.beds {
    invariant every done, earlier in branch.beds[..at] {
      if earlier.host is none { queue.items().has(done) }
    }

    if bed.host is none { queue.push_back(at) }
  }

  var search = ChainSearch {
    queue,
    pushed_by: List.filled(branch.beds.size, none),
    is_home_full: List.filled(limits.size, false),
  }

  // For each litter, the homes where one of it has looked. The next would find nothing new there.
  var seen_by = List.filled(branch.beds.size, BitSet())
  while search.queue.pop_front() is some(at) {
    invariant search.is_sound(problem, limits, branch.beds)
    invariant has_searched_all(branch, litter_of, search, seen_by)
    invariant every other in 0..branch.beds.size {
      if search.is_done_with(branch.beds, other) {
        has_tried_all(branch, problem, limits, litter_of, search, other)
      }
    }

    if branch.beds[at].is_standing { continue }

    absence = branch.beds[at].absence
    litter = litter_of[at]
    hosts = problem.absences[absence].allowed_hosts
    for tried, host in hosts {
      invariant search.is_sound(problem, limits, branch.beds)
      invariant has_searched_all(branch, litter_of, search, seen_by)
      invariant every done in hosts[..tried] {
        has_tried(branch, limits, litter_of, search, at, done)
      }

      invariant every other in 0..branch.beds.size {
        if other != at and search.is_done_with(branch.beds, other) {
          has_tried_all(branch, problem, limits, litter_of, search, other)
        }
      }

      if seen_by[litter].has(host) or limits[host] == 0 or search.is_home_full[host] { continue }
      if branch.is_banned(absence, host) { continue }
      seen_by[litter].add(host)

      // A littermate's bed is the only one to be had here, however many are spare.
      if guests[host].first_where(guest => litter_of[guest] == litter) is some(littermate) {
        search.push_out([littermate], at)
      } else if guests[host].size >= limits[host] {
        search.push_out(guests[host], at)
        search.is_home_full[host] = true
      } else {
        move_into(edit branch, host, at, search.pushed_by, proof_only(problem))
        return true
      }
    }
  }

  proof no_chain_means_fullest(branch, problem, limits, litter_of, search)
  false
}

// Has `guests` look for other beds so that `pusher` can have one of theirs. None looks twice.
fn ChainSearch.push_out(edit self, guests: [Size], pusher: Size) {
  proved require every guest in guests { guest < @pushed_by.size }
  claim @has_pushed(old self, guests, pusher)

  for guest in guests {
    if @pushed_by[guest] is not none { continue }
    @pushed_by[guest] = pusher
    @queue.push_back(guest)
  }
}

// Each puppy that moves frees a bed for the one that pushed it, back to the one that had none.
fn move_into(
  edit branch: Branch,
  spare: HostId,
  last: Size,
  take pushed_by: List<Size?>,
  problem: ProofOnly<Problem>,
) {
  proved require could_have(problem, branch.beds, last, spare)
  proved require are_suited(problem, branch.beds, pushed_by)
  claim is_rearrangement(branch.beds, old branch.beds) and identical(branch.bans, old branch.bans)
  claim every host: HostId {
    guest_count(branch.beds, host) <= guest_count(old branch.beds, host) + Int(host == spare)
  }

  claim are_moved_suitably(problem, branch.beds, old branch.beds)

  var mover: Size? = last, vacant: HostId? = spare
  while mover is some(at) {
    invariant is_rearrangement(branch.beds, old branch.beds)
      and are_suited(problem, branch.beds, pushed_by)
    invariant if mover is some(next) { could_have(problem, branch.beds, next, vacant) }
    invariant every other: HostId {
      guest_count(branch.beds, other) + Int(vacant == other)
        == guest_count(old branch.beds, other) + Int(other == spare)
    }

    vacant = replace(edit branch.beds[at].host, vacant)
    mover = pushed_by[at].take()
  }
}
