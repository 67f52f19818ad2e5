// A plan that's being worked on. It's kept both by absence and by night, for quick lookups.
import ./moves { are_rivals, could_take, stands }
import ./nights { Night }
import ./path { Vacancy }
import ./problem { AbsenceId, Problem, uncovered_route }
import ./roster { HostId, Limit }
import ./rules { Route, accounts_for_every_night, guest_count, host_on }

// One home on one night. The limit is 0 if the home isn't free.
type Room { limit: Limit, guests: List<AbsenceId> = [] }

pub type Board {
  pub readonly problem: read Problem,
  pub readonly routes: List<Route>,
  rooms: Map<Night, List<Room>>,  // Only for the nights on which some puppy is away.
}
  claim accounts_for_every_night(@problem, @routes)

  claim every route in @routes { has_known_hosts(@problem, route) }
  claim every absence in @problem.absences {
    every night: Night {
      if absence.span.has(night) { @rooms.has(night) }
    }
  }

  // The two ways of keeping the plan always agree.
  claim every night, rooms in @rooms {
    rooms.size == @problem.homes.size and every host, room in rooms {
      room.limit == @problem.homes[host].limit_on(night) and every id: AbsenceId {
        room.guests.has(id) == (host_on(@problem, @routes, id, night) == host)
      }
    }
  }

  // No guest is listed twice.
  claim every _, rooms in @rooms {
    every room in rooms { room.guests.all_distinct(guest => guest) }
  }

pub spec fn has_known_hosts(problem: Problem, route: Route) -> Bool {
  every bed in route {
    if bed is some(host) { host < problem.homes.size }
  }
}

pub fn Board.new(problem: Problem, routes: [Route]) -> Board {
  proved require accounts_for_every_night(problem, routes)
  proved require every route in routes { has_known_hosts(problem, route) }
  claim identical(result.problem, problem) and result.routes == routes

  var draft = Board.empty(problem)
  for id, route in routes { draft.set_route(id, route) }
  draft
}

fn Board.empty(problem: Problem) -> Board {
  claim identical(result.problem, problem)

  var rooms = Map<Night, List<Room>>()
  for night, _ in problem.absences_by_night() {
    rooms[night] = problem.homes.map(home => Room { limit: home.limit_on(night) })
  }

  Board { problem, routes: problem.absences.map(uncovered_route), rooms }
}

pub fn Board.bed(self, id: AbsenceId, night: Night) -> HostId? {
  proved require @problem.is_away(id, night)
  claim result == host_on(@problem, @routes, id, night)

  @routes[id][night - @problem.absences[id].span.first]
}

pub fn Board.guests(self, night: Night, host: HostId) -> [AbsenceId] {
  proved require host < @problem.homes.size
  claim every id: AbsenceId {
    result.has(id) == (host_on(@problem, @routes, id, night) == host)
  }

  claim result.size == guest_count(@problem, @routes, host, night)

  guests = @rooms_on(night)[host].guests
  proof moves.list_counts_guests(@problem, @routes, host, night, guests)
  guests
}

// This doesn't ask whether there's room, so that two puppies can swap homes a step at a time.
pub fn Board.set_bed(edit self, id: AbsenceId, night: Night, bed: HostId?) {
  proved require @problem.is_away(id, night) and has_known_hosts(@problem, [bed])
  claim identical(@problem, old @problem)
  claim @routes == (old @routes).with_item_at(
    id,
    (old @routes)[id].with_item_at(night - @problem.absences[id].span.first, bed),
  )

  offset = night - @problem.absences[id].span.first
  edit rooms = @rooms.get(night) else panic("every night away has its rooms")
  if @routes[id][offset] is some(host) { rooms[host].guests.retain(guest => guest != id) }
  if bed is some(host) { rooms[host].guests.push(id) }
  @routes[id][offset] = bed
}

pub fn Board.set_route(edit self, id: AbsenceId, route: Route) {
  proved require id < @routes.size and route.size == @routes[id].size
  proved require has_known_hosts(@problem, route)
  claim identical(@problem, old @problem) and @routes == (old @routes).with_item_at(id, route)

  first = @problem.absences[id].span.first
  for offset, bed in route {
    invariant @routes
      == (old @routes).with_item_at(id, route[..offset] + (old @routes)[id][offset..])

    @set_bed(id, first + offset, bed)
  }
}

// Takes an absence off the board, apart from its standing beds, and returns the route that it had.
pub fn Board.lift(edit self, id: AbsenceId) -> Route {
  proved require id < @routes.size
  claim identical(@problem, old @problem) and result == (old @routes)[id]
  claim @routes == (old @routes).with_item_at(id, @problem.standing[id])

  route = @routes[id]
  @set_route(id, @problem.standing[id])
  route
}

// The best route through `hosts` for an absence that has been lifted. It may go through the beds
// of guests that `can_move`, unless they're standing. Ties go to the earlier host. The absence
// keeps its own standing beds, even with a host that isn't in `hosts`.
pub fn Board.best_route(
  self,
  id: AbsenceId,
  hosts: [HostId],
  can_move: fn(AbsenceId) -> Bool,
) -> Route {
  proved require id < @routes.size and every host in hosts { host < @problem.homes.size }
  claim result.size == @routes[id].size
  claim every offset, bed in result {
    if @problem.standing[id][offset] is some(agreed) {
      bed == agreed
    } else if bed is some(host) {
      hosts.has(host)
        and could_take(
          @problem,
          @routes,
          id,
          @problem.absences[id].span.first + offset,
          host,
          guest => can_move(guest),
        )
    }
  }

  span = @problem.absences[id].span
  grid = List.filled_by(span.night_count(), offset => {
    rooms = @rooms_on(span.first + offset)
    hosts.map(host => @vacancy(id, span.first + offset, rooms[host], can_move))
  })

  route = route_through(grid, hosts, @problem.standing[id])
  prove every offset, bed in route {
    if bed is some(host) and @problem.standing[id][offset] is none {
      could_take(@problem, @routes, id, span.first + offset, host, guest => can_move(guest))
    }
  } by {
    if bed is some(host) and @rooms.get(span.first + offset) is some(rooms) {
      room_has_a_bed(self, id, span.first + offset, host, rooms[host], can_move)
    }
  }

  route
}

// The best route that keeps the `standing` beds. The grid has a column for each of `hosts`.
fn route_through(take grid: List<List<Vacancy>>, hosts: [HostId], standing: Route) -> Route {
  proved require grid.size == standing.size and every row in grid { row.size == hosts.size }
  claim never panics
  claim result.size == standing.size
  claim every offset, bed in result {
    if standing[offset] is some(agreed) {
      bed == agreed
    } else if bed is some(host) {
      any at in 0..hosts.size { hosts[at] == host and (old grid)[offset][at] != :closed }
    }
  }

  for offset, bed in standing {
    if bed is some(agreed) {
      grid[offset] = hosts.map(host => if host == agreed { :open } else { :closed })
    }
  }

  columns = path.best_path(grid)
  List.filled_by(columns.size, offset => standing[offset] else columns[offset].map(at => hosts[at]))
}

proof fn room_has_a_bed(
  board: Board,
  id: AbsenceId,
  night: Night,
  host: HostId,
  room: Room,
  can_move: fn(AbsenceId) -> Bool,
) {
  require board.rooms.get(night) is some(rooms) and rooms.get(host) == room
  require room.guests.count(guest => not can_move(guest) or stands(board.problem, guest, night))
    < room.limit
  require every guest in room.guests {
    if board.problem.are_apart(id, guest) {
      can_move(guest) and not stands(board.problem, guest, night)
    }
  }

  claim could_take(board.problem, board.routes, id, night, host, guest => can_move(guest))

  moves.list_counts_ids(
    room.guests,
    board.routes.size,
    guest => host_on(board.problem, board.routes, guest, night) == host
      and (not can_move(guest) or stands(board.problem, guest, night)),
  )
}

fn Board.vacancy(
  self,
  id: AbsenceId,
  night: Night,
  room: Room,
  can_move: fn(AbsenceId) -> Bool,
) -> Vacancy {
  claim if result != :closed {
    room.guests.count(guest => not can_move(guest) or stands(@problem, guest, night)) < room.limit
      and every guest in room.guests {
        if @problem.are_apart(id, guest) { can_move(guest) and not stands(@problem, guest, night) }
      }
  }

  var staying = 0, has_clash = false
  for guest in room.guests {
    if not can_move(guest) or @problem.is_standing(guest, night) {
      staying += 1
      if staying >= room.limit or @problem.must_part(id, guest) { return :closed }
    } else if @problem.must_part(id, guest) {
      has_clash = true
    }
  }

  if staying >= room.limit { return :closed }
  if has_clash or room.guests.size >= room.limit { :contested } else { :open }
}

// The guests of which at least one has to leave before this absence can have the bed.
pub fn Board.rivals(self, id: AbsenceId, night: Night, host: HostId) -> List<AbsenceId> {
  proved require @problem.is_away(id, night) and host < @problem.homes.size
  claim every rival in result { host_on(@problem, @routes, rival, night) == host }
  claim are_rivals(@problem, @routes, id, night, host, result)

  room = @rooms_on(night)[host]
  proof moves.list_counts_ids(
    room.guests,
    @routes.size,
    guest => host_on(@problem, @routes, guest, night) == host,
  )
  clashing = room.guests.filter(guest => @problem.must_part(id, guest))
  if clashing.is_empty() and room.guests.size >= room.limit { room.guests } else { clashing }
}

fn Board.rooms_on(self, night: Night) -> [Room] {
  @rooms.get(night) else panic("every night away has its rooms")
}
