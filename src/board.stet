// A plan that's being worked on. It's kept both by absence and by night, for quick lookups.
import ./moves { are_rivals, could_take, stands }
import ./nights { Night }
import ./path { Vacancy }
import ./problem { AbsenceId, Problem, uncovered_route }
import ./roster { HostId, Limit }
import ./rules { Route, accounts_for_every_night, host_on }

// One home on one night. The limit is 0 if the home isn't free.
type Room { limit: Limit, guests: List<AbsenceId> = [] }

pub type Board {
  pub readonly problem: read Problem,
  pub readonly routes: List<Route>,
  rooms: Map<Night, List<Room>>,  // Only for the nights on which some puppy is away.
}
  claim accounts_for_every_night(@problem, @routes)

  claim every route in @routes { has_known_hosts(@problem, route) }
  claim every absence in @problem.absences {
    every night: Night {
      if absence.span.has(night) { @rooms.has(night) }
    }
  }

  // The two ways of keeping the plan always agree.
  claim every night, rooms in @rooms {
    rooms.size == @problem.homes.size and every host, room in rooms {
      room.limit == @problem.homes[host].limit_on(night) and every id: AbsenceId {
        room.guests.has(id) == (host_on(@problem, @routes, id, night) == host)
      }
    }
  }

pub spec fn has_known_hosts(problem: Problem, route: Route) -> Bool {
  every bed in route {
    if bed is some(host) { host < problem.homes.size }
  }
}

pub fn Board.new(problem: Problem, routes: [Route]) -> Board {
  proved require accounts_for_every_night(problem, routes)
  proved require every route in routes { has_known_hosts(problem, route) }
  claim result.problem == problem and result.routes == routes

  var rooms = Map<Night, List<Room>>()
  for night, _ in problem.absences_by_night() {
    rooms[night] = problem.homes.map(home => Room { limit: home.limit_on(night) })
  }

  var draft = Board { problem, routes: problem.absences.map(uncovered_route), rooms }
  for id, route in routes { draft.set_route(id, route) }
  draft
}

pub fn Board.bed(self, id: AbsenceId, night: Night) -> HostId? {
  proved require @problem.is_away(id, night)
  claim result == host_on(@problem, @routes, id, night)

  @routes[id][night - @problem.absences[id].span.first]
}

pub fn Board.guests(self, night: Night, host: HostId) -> [AbsenceId] {
  @rooms_on(night)[host].guests
}

// This doesn't ask whether there's room, so that two puppies can swap homes a step at a time.
pub fn Board.set_bed(edit self, id: AbsenceId, night: Night, bed: HostId?) {
  proved require @problem.is_away(id, night) and has_known_hosts(@problem, [bed])
  claim @problem == old @problem
  claim @routes == (old @routes).with_item_at(
    id,
    (old @routes)[id].with_item_at(night - @problem.absences[id].span.first, bed),
  )

  offset = night - @problem.absences[id].span.first
  edit rooms = @rooms.get(night) else panic("every night away has its rooms")
  if @routes[id][offset] is some(host) { rooms[host].guests.retain(guest => guest != id) }
  if bed is some(host) { rooms[host].guests.push(id) }
  @routes[id][offset] = bed
}

pub fn Board.set_route(edit self, id: AbsenceId, route: Route) {
  proved require id < @routes.size and route.size == @routes[id].size
  proved require has_known_hosts(@problem, route)
  claim @problem == old @problem and @routes == (old @routes).with_item_at(id, route)

  first = @problem.absences[id].span.first
  for offset, bed in route {
    invariant @routes
      == (old @routes).with_item_at(id, route[..offset] + (old @routes)[id][offset..])

    @set_bed(id, first + offset, bed)
  }
}

// Takes an absence off the board, apart from its standing beds, and returns the route that it had.
pub fn Board.lift(edit self, id: AbsenceId) -> Route {
  proved require id < @routes.size
  claim @problem == old @problem and result == (old @routes)[id]
  claim @routes == (old @routes).with_item_at(id, @problem.standing[id])

  route = @routes[id]
  @set_route(id, @problem.standing[id])
  route
}

// The best route through `hosts` for an absence that has been lifted. It may go through the beds
// of guests that `can_move`, unless they're standing. Ties go to the earlier host. The absence
// keeps its own standing beds, even with a host that isn't in `hosts`.
pub fn Board.best_route(
  self,
  id: AbsenceId,
  hosts: [HostId],
  can_move: fn(AbsenceId) -> Bool,
) -> Route {
  proved require id < @routes.size and every host in hosts { host < @problem.homes.size }
  claim result.size == @routes[id].size
  claim every offset, bed in result {
    if @problem.standing[id][offset] is some(agreed) {
      bed == agreed
    } else if bed is some(host) {
      night = @problem.absences[id].span.first + offset
      hosts.has(host)
        and could_take(
          @problem,
          @routes,
          id,
          night,
          host,
          guest => can_move(guest) and not stands(@problem, guest, night),
        )
    }
  }

  span = @problem.absences[id].span
  standing = @problem.standing[id]
  grid = List.filled_by(span.night_count(), offset => {
    if standing[offset] is some(agreed) {
      return hosts.map(host => if host == agreed { Vacancy.open } else { :closed })
    }

    night = span.first + offset
    rooms = @rooms_on(night)
    hosts.map(host => {
      @vacancy(id, rooms[host], guest => can_move(guest) and not @problem.is_standing(guest, night))
    })
  })

  columns = path.best_path(grid)
  prove every offset, column in columns {
    if column is some(at) {
      could_take(@problem, @routes, id, span.first + offset, hosts[at], guest => can_move(guest))
    }
  } by {
    if column is some(at) and @rooms.get(span.first + offset) is some(rooms) {
      room_has_a_bed(self, id, span.first + offset, hosts[at], rooms[hosts[at]], can_move)
    }
  }

  List.filled_by(columns.size, offset => standing[offset] else columns[offset].map(at => hosts[at]))
}

proof fn room_has_a_bed(
  board: Board,
  id: AbsenceId,
  night: Night,
  host: HostId,
  room: Room,
  can_move: fn(AbsenceId) -> Bool,
) {
  require board.rooms.get(night) is some(rooms) and rooms.get(host) == room
  require room.guests.count(guest => not can_move(guest)) < room.limit
  require every guest in room.guests { can_move(guest) or not board.problem.are_apart(id, guest) }
  claim could_take(board.problem, board.routes, id, night, host, guest => can_move(guest))

  moves.list_counts_ids(
    room.guests,
    board.routes.size,
    guest => host_on(board.problem, board.routes, guest, night) == host and not can_move(guest),
  )
}

fn Board.vacancy(self, id: AbsenceId, room: Room, can_move: fn(AbsenceId) -> Bool) -> Vacancy {
  claim if result != :closed {
    room.guests.count(guest => not can_move(guest)) < room.limit
      and every guest in room.guests { can_move(guest) or not @problem.are_apart(id, guest) }
  }

  var staying = 0, has_clash = false
  for guest in room.guests {
    if @problem.must_part(id, guest) {
      if not can_move(guest) { return :closed }
      has_clash = true
    } else if not can_move(guest) {
      staying += 1
    }
  }

  if staying >= room.limit { return :closed }
  if has_clash or room.guests.size >= room.limit { :contested } else { :open }
}

// The guests of which at least one has to leave before this absence can have the bed.
pub fn Board.rivals(self, id: AbsenceId, night: Night, host: HostId) -> List<AbsenceId> {
  proved require @problem.is_away(id, night) and host < @problem.homes.size
  claim every rival in result { host_on(@problem, @routes, rival, night) == host }
  claim are_rivals(@problem, @routes, id, night, host, result)

  room = @rooms_on(night)[host]
  proof moves.list_counts_ids(
    room.guests,
    @routes.size,
    guest => host_on(@problem, @routes, guest, night) == host,
  )
  clashing = room.guests.filter(guest => @problem.must_part(id, guest))
  if clashing.is_empty() and room.guests.size >= room.limit { room.guests } else { clashing }
}

fn Board.rooms_on(self, night: Night) -> [Room] {
  @rooms.get(night) else panic("every night away has its rooms")
}
