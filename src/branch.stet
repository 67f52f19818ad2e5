// A branch of one night's search (coverage.stet): all the arrangements that obey some bans.
import bitset { BitSet }
import ./one_night { Bed, are_within_limits, covered_count, have_no_clash, is_rearrangement }
import ./problem { AbsenceId, Problem }
import ./roster { HostId, Limit }

pub data Branch {
  // These are within the homes' limits, but may put together two puppies that must part.
  beds: List<Bed>,

  // For each home, the absences that it may not take. Each split copies the branch but changes only
  // one home's bans, so the sets are Frozen, which lets the copies share all the others.
  bans: List<Frozen<BitSet>>,
}

pub fn Branch.is_banned(self, absence: AbsenceId, host: HostId) -> Bool {
  @bans.get(host) is some(banned) and banned.has(absence)
}

// Bans more puppies from a home, and takes away the beds that they have there. A standing bed is
// left alone. This is inline so that `should_ban` is proved not to panic for these beds.
pub inline fn Branch.with_bans(
  take self,
  host: HostId,
  should_ban: fn(AbsenceId) -> Bool,
) -> Branch {
  proved require host < @bans.size
  claim is_rearrangement(result.beds, old @beds)
  claim every at, bed in old @beds {
    is_evicted = bed.host == host and not bed.is_standing and should_ban(bed.absence)
    result.beds[at].host == if is_evicted { none } else { bed.host }
  }

  claim result.bans.size == (old @bans).size
  claim every absence: AbsenceId, home: HostId {
    if result.is_banned(absence, home) {
      (old self).is_banned(absence, home) or (home == host and should_ban(absence))
    }
  }

  var banned = copy @bans[host].value
  for edit bed in @beds {
    if bed.is_standing or not should_ban(bed.absence) { continue }
    banned.add(bed.absence)
    if bed.host == host { bed.host = none }
  }

  @bans[host] = Frozen.of(banned)
  self
}

pub spec fn Branch.allows(self, beds: [Bed]) -> Bool {
  every bed in beds {
    if bed.host is some(host) { not @is_banned(bed.absence, host) }
  }
}

pub spec fn Branch.fits(self, problem: Problem, limits: [Limit]) -> Bool {
  limits.size == problem.homes.size
    and @bans.size == limits.size
    and are_within_limits(problem, limits, @beds)
}

// The arrangement obeys the rules and the bans.
pub spec fn Branch.has(self, problem: Problem, limits: [Limit], other: [Bed]) -> Bool {
  is_rearrangement(other, @beds)
    and are_within_limits(problem, limits, other)
    and have_no_clash(problem, other)
    and @allows(other)
}

// No arrangement that obeys the rules and the bans covers more puppies.
pub spec fn Branch.is_fullest(self, problem: Problem, limits: [Limit]) -> Bool {
  every other: List<Bed> {
    if @has(problem, limits, other) { covered_count(other) <= covered_count(@beds) }
  }
}

// Both are branches for the same puppies, and between them they have all of this one's
// arrangements.
pub spec fn Branch.is_split_into(
  self,
  problem: Problem,
  limits: [Limit],
  a: Branch,
  b: Branch,
) -> Bool {
  is_rearrangement(a.beds, @beds)
    and a.fits(problem, limits)
    and is_rearrangement(b.beds, @beds)
    and b.fits(problem, limits)
    and every other: List<Bed> {
      if @has(problem, limits, other) { a.allows(other) or b.allows(other) }
    }
}
