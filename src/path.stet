// Finds one absence's best path through the hosts' free dates.

// A contested bed can be had, but only by moving another puppy.
pub type Vacancy = open | contested | closed

// A path up to some night. Its last stay is with `host` from `arrival`, and the rest of it is the
// best path up to the night before that.
type Trail { host: Size?, arrival: Size, handovers: Int = 0, contested_nights: Int = 0 }

fn Trail.cost(self) -> (Int, Int) { (@handovers, @contested_nights) }

// The last stay has a bed on every night before `end`.
spec fn Trail.can_last_until(self, grid: [List<Vacancy>], end: Int) -> Bool {
  @arrival < end <= grid.size
    and 0 <= @handovers < end
    and 0 <= @contested_nights <= end
    and every night in @arrival..end {
      if @host is some(host) { is_usable(grid[night], host) }
    }
}

pub spec fn is_usable(row: [Vacancy], host: Size) -> Bool {
  host < row.size and row[host] != :closed
}

// `grid` has a row for each night and a column for each host. Returns a column for each night, or
// none where all are closed. It has the fewest handovers, and then the fewest contested nights.
pub fn best_path(grid: [List<Vacancy>]) -> List<Size?> {
  proved require every row in grid { row.size == grid[0].size }
  claim result.size == grid.size
  claim every night, column in result {
    if column is some(host) { is_usable(grid[night], host) }
  }

  first_row = grid.first() else return []
  var best_by_host: List<Trail?> = List.filled(first_row.size, none)
  var best_by_night = List<Trail>()
  for night, row in grid {
    invariant best_by_night.size == night and best_by_host.size == first_row.size
    invariant every last, trail in best_by_night { trail.can_last_until(grid, last + 1) }
    invariant every host, best in best_by_host {
      if best is some(trail) { trail.host == host and trail.can_last_until(grid, night) }
    }

    moving = match best_by_night.last() {
      some(best) => Trail { ..best, host: none, arrival: night, handovers: best.handovers + 1 }
      none => Trail { host: none, arrival: night }
    }

    var best_tonight: Trail? = none
    for host, vacancy in row {
      invariant if best_tonight is some(trail) { trail.can_last_until(grid, night + 1) }

      // The hosts before this one have been brought up to tonight, and the rest are a night behind.
      invariant every column, best in best_by_host {
        if best is some(trail) {
          trail.host == column and trail.can_last_until(grid, night + Int(column < host))
        }
      }

      best_by_host[host] = extended(best_by_host[host], Trail { ..moving, host }, vacancy)
      trail = best_by_host[host] else continue
      if best_tonight is some(best) and best.cost() <= trail.cost() { continue }
      best_tonight = trail
    }

    best_by_night.push(best_tonight else moving)
  }

  traced_back(best_by_night)
}

// The cheaper way to spend one more night with a host: by staying on, or by arriving tonight.
fn extended(staying: Trail?, arriving: Trail, vacancy: Vacancy) -> Trail? {
  trail = if staying is some(stay) and stay.cost() <= arriving.cost() { stay } else { arriving }
  match vacancy {
    :open => trail
    :contested => Trail { ..trail, contested_nights: trail.contested_nights + 1 }
    :closed => none
  }
}

fn traced_back(best_by_night: [Trail]) -> List<Size?> {
  proved require every last, trail in best_by_night { trail.arrival <= last }
  claim result.size == best_by_night.size
  claim every night, host in result {
    any last, trail in best_by_night { trail.arrival <= night <= last and trail.host == host }
  }

  var hosts: List<Size?> = List.filled(best_by_night.size, none)
  var end = best_by_night.size
  while end > 0 {
    invariant every night in end..hosts.size {
      any last, trail in best_by_night {
        trail.arrival <= night <= last and trail.host == hosts[night]
      }
    }

    trail = best_by_night[end - 1]
    for night in trail.arrival..end { hosts[night] = trail.host }
    end = trail.arrival
  }

  hosts
}
