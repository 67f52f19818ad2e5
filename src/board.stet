// A plan that's being worked on. It's kept both by absence and by night, for quick lookups.
import ./nights { Night }
import ./path { Vacancy }
import ./problem { Absence, AbsenceId, Problem }
import ./roster { HostId, Limit }
import ./rules { Route }

// One home on one night. The limit is 0 if the home isn't free.
type Room { limit: Limit, guests: List<AbsenceId> = [] }

pub type Board {
  pub readonly problem: read Problem,
  pub readonly routes: List<Route>,
  rooms: Map<Night, List<Room>>,  // Only for the nights on which some puppy is away.
}

// Every night starts uncovered.
pub fn Board.new(problem: Problem) -> Board {
  var rooms = Map<Night, List<Room>>()
  for night, _ in problem.absences_by_night() {
    rooms[night] = problem.homes.map(home => Room { limit: home.limit_on(night) })
  }

  Board { problem, routes: problem.absences.map(uncovered_route), rooms }
}

fn uncovered_route(absence: Absence) -> Route { List.filled(absence.span.night_count(), none) }

pub fn Board.bed(self, id: AbsenceId, night: Night) -> HostId? {
  @routes[id][night - @problem.absences[id].span.first]
}

// This doesn't ask whether there's room, so that two puppies can swap homes a step at a time.
pub fn Board.set_bed(edit self, id: AbsenceId, night: Night, bed: HostId?) {
  offset = night - @problem.absences[id].span.first
  edit rooms = @rooms.get(night) else panic("every night away has its rooms")
  if @routes[id][offset] is some(host) { rooms[host].guests.retain(guest => guest != id) }
  if bed is some(host) { rooms[host].guests.push(id) }
  @routes[id][offset] = bed
}

pub fn Board.set_route(edit self, id: AbsenceId, route: Route) {
  first = @problem.absences[id].span.first
  for offset, bed in route { @set_bed(id, first + offset, bed) }
}

// Takes an absence off the board, and returns the route that it had.
pub fn Board.lift(edit self, id: AbsenceId) -> Route {
  route = @routes[id]
  @set_route(id, uncovered_route(@problem.absences[id]))
  route
}

// The best route through `hosts` for an absence that has no beds on the board. It may go through
// the beds of guests that `can_move`. Ties go to the earlier host.
pub fn Board.best_route(
  self,
  id: AbsenceId,
  hosts: [HostId],
  can_move: fn(AbsenceId) -> Bool,
) -> Route {
  span = @problem.absences[id].span
  grid = List.filled_by(span.night_count(), offset => {
    rooms = @rooms_on(span.first + offset)
    hosts.map(host => @vacancy(id, rooms[host], can_move))
  })

  path.best_path(grid).map(column => column.map(at => hosts[at]))
}

fn Board.vacancy(self, id: AbsenceId, room: Room, can_move: fn(AbsenceId) -> Bool) -> Vacancy {
  var staying = 0, has_clash = false
  for guest in room.guests {
    if @problem.must_part(id, guest) {
      if not can_move(guest) { return :closed }
      has_clash = true
    } else if not can_move(guest) {
      staying += 1
    }
  }

  if staying >= room.limit { return :closed }
  if has_clash or room.guests.size >= room.limit { :contested } else { :open }
}

// The guests of which at least one has to leave before this absence can have the bed.
pub fn Board.rivals(self, id: AbsenceId, night: Night, host: HostId) -> List<AbsenceId> {
  room = @rooms_on(night)[host]
  clashing = room.guests.filter(guest => @problem.must_part(id, guest))
  if clashing.is_empty() and room.guests.size >= room.limit { room.guests } else { clashing }
}

fn Board.rooms_on(self, night: Night) -> [Room] {
  @rooms.get(night) else panic("every night away has its rooms")
}
