// Finds one absence's best path through the hosts' free dates.

// A contested bed can be had, but only by moving another puppy.
pub type Vacancy = open | contested | closed

// A path up to some night. Its last stay is with `host` from `arrival`, and the rest of it is the
// best path up to the night before that.
type Trail { host: Size?, arrival: Size, handovers: Int = 0, contested_nights: Int = 0 }

fn Trail.cost(self) -> (Int, Int) { (@handovers, @contested_nights) }

// `grid` has a row for each night and a column for each host. Returns a column for each night, or
// none where all are closed. It has the fewest handovers, and then the fewest contested nights.
pub fn best_path(grid: [List<Vacancy>]) -> List<Size?> {
  first_row = grid.first() else return []
  var best_by_host: List<Trail?> = List.filled(first_row.size, none)
  var best_by_night = List<Trail>()
  for night, row in grid {
    moving = match best_by_night.last() {
      some(best) => Trail { ..best, host: none, arrival: night, handovers: best.handovers + 1 }
      none => Trail { host: none, arrival: night }
    }

    var best_tonight: Trail? = none
    for host, vacancy in row {
      best_by_host[host] = extended(best_by_host[host], Trail { ..moving, host }, vacancy)
      trail = best_by_host[host] else continue
      if best_tonight is some(best) and best.cost() <= trail.cost() { continue }
      best_tonight = trail
    }

    best_by_night.push(best_tonight else moving)
  }

  traced_back(best_by_night)
}

// The cheaper way to spend one more night with a host: by staying on, or by arriving tonight.
fn extended(staying: Trail?, arriving: Trail, vacancy: Vacancy) -> Trail? {
  trail = if staying is some(stay) and stay.cost() <= arriving.cost() { stay } else { arriving }
  match vacancy {
    :open => trail
    :contested => Trail { ..trail, contested_nights: trail.contested_nights + 1 }
    :closed => none
  }
}

fn traced_back(best_by_night: [Trail]) -> List<Size?> {
  var hosts: List<Size?> = List.filled(best_by_night.size, none)
  var end = best_by_night.size
  while end > 0 {
    trail = best_by_night[end - 1]
    for night in trail.arrival..end { hosts[night] = trail.host }
    end = trail.arrival
  }

  hosts
}
