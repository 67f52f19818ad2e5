// A slow model, which finds the best score of all by trying every arrangement of every night. It
// reads the roster as README.md describes it, and uses neither the program's code nor the Python.
import ./agreed { Entry }
import ./nights { Dates }
import ./roster { Host, Puppy, Roster }

// A place for each puppy: a host's number, or one of these.
type Arrangement = List<Int>
const at_home = -2
const uncovered = -1

// The host that a puppy has to be with on a night.
pub type Standing = Map<(Int, Int), Int>

// Returns the nights that stand, and a line for each of the other agreed ones.
pub fn judge(school: Roster, entries: [Entry]) -> (Standing, List<Text>) {
  var standing: Standing = Map(), fallen = List<Text>()
  for entry in entries {
    for night in entry.first_night.day_number()..=entry.last_night.day_number() {
      reason = judge_night(school, entry, night, edit standing) else continue
      fallen.push("{entry.puppy}, {night}, {entry.host}, {reason}")
    }
  }

  (standing, fallen)
}

fn judge_night(school: Roster, entry: Entry, night: Int, edit standing: Standing) -> Text? {
  puppy_id = school.puppies.find_where(it => it.name == entry.puppy.lower_ascii())
    else return "no such puppy"
  puppy = school.puppies[puppy_id]
  if not includes(puppy.away, night) { return "not away" }
  host_id =
    school.hosts.find_where(it => it.name == entry.host.lower_ascii()) else return "no such host"
  host = school.hosts[host_id]
  if not suits(host, puppy, night) { return "not suitable" }
  if not is_free(school, host, night) { return "host not free" }

  var guests = List<Puppy>()
  for id, other in school.puppies {
    if standing.get((id, night)) == host_id { guests.push(other) }
  }

  if guests.size >= host.limit { return "host full" }
  housemates = guests + at_home_with(school, host, night)
  if housemates.any(other => must_part(school, puppy, other)) { return "kept apart" }
  standing[(puppy_id, night)] = host_id
  none
}

// Returns the fewest uncovered nights, and then the fewest handovers that go with them.
pub fn best_score(school: Roster, standing: Standing = Map()) -> (Int, Int) {
  away = school.puppies.flat_map(puppy => puppy.away)
  first = away.map(dates => dates.first_night.day_number()).min() else return (0, 0)
  last = away.map(dates => dates.last_night.day_number()).max() else return (0, 0)
  var so_far: List<(Arrangement, (Int, Int))> = [
    (List.filled(school.puppies.size, at_home), (0, 0)),
  ]
  for night in first..=last {
    so_far = arrangements(school, night, standing).map(tonight => {
      scores = so_far.map(((last_night, (gaps, handovers))) => {
        (gaps + tonight.count(place => place == uncovered), handovers + moves(last_night, tonight))
      })

      (tonight, least(scores))
    })
  }

  least(so_far.map(entry => entry.1))
}

// The first half of `best_score`, which is much quicker by itself.
pub fn fewest_uncovered(school: Roster, standing: Standing = Map()) -> Int {
  away = school.puppies.flat_map(puppy => puppy.away)
  first = away.map(dates => dates.first_night.day_number()).min() else return 0
  last = away.map(dates => dates.last_night.day_number()).max() else return 0
  var total = 0
  for night in first..=last {
    total += least(
      arrangements(school, night, standing)
        .map(tonight => tonight.count(place => place == uncovered))
    )
  }

  total
}

fn least<T: Ordered + Copy>(scores: [T]) -> T {
  scores.min() else panic("leaving every puppy uncovered is always an arrangement")
}

fn moves(before: Arrangement, after: Arrangement) -> Int {
  var count = 0
  for id, place in after {
    if place != before[id] and place != at_home and before[id] != at_home { count += 1 }
  }

  count
}

fn arrangements(school: Roster, night: Int, standing: Standing) -> List<Arrangement> {
  var found: List<Arrangement> = [[]]
  for id, _ in school.puppies {
    found = found.flat_map(start => next_places(school, night, start).map(place => start + [place]))
    if standing.get((id, night)) is some(host) { found.retain(places => places[id] == host) }
  }

  found
}

// Where the next puppy may be, given the places of those before it.
fn next_places(school: Roster, night: Int, start: Arrangement) -> List<Int> {
  puppy = school.puppies[start.size]
  if not includes(puppy.away, night) { return [at_home] }

  var places: List<Int> = [uncovered]
  for id, host in school.hosts {
    var is_allowed = is_free(school, host, night)
      and suits(host, puppy, night)
      and start.count(place => place == id) < host.limit
      and not at_home_with(school, host, night).any(own => must_part(school, puppy, own))
    for other, place in start {
      if place == id and must_part(school, puppy, school.puppies[other]) { is_allowed = false }
    }

    if is_allowed { places.push(id) }
  }

  places
}

pub fn includes(entries: [Dates], night: Int) -> Bool {
  entries.any(dates => dates.first_night.day_number() <= night <= dates.last_night.day_number())
}

fn is_free(school: Roster, host: Host, night: Int) -> Bool {
  includes(host.free, night)
    and not school.puppies.any(own => own.raised_by == host.name and includes(own.away, night))
}

fn at_home_with(school: Roster, host: Host, night: Int) -> List<Puppy> {
  school.puppies.filter(own => own.raised_by == host.name and not includes(own.away, night))
}

pub fn must_part(school: Roster, a: Puppy, b: Puppy) -> Bool {
  [a, b].any(puppy => puppy.cannot_live_with.has(:dogs))
    or school.keep_apart.any(group => group.has(a.name) and group.has(b.name))
}

pub fn suits(host: Host, puppy: Puppy, night: Int) -> Bool {
  var left_home = night
  while includes(puppy.away, left_home - 1) { left_home -= 1 }

  weeks_old = (left_home - puppy.born.day_number()) / 7
  host.hours_alone <= (if weeks_old < 26 { 2 } else { 4 })
    and not puppy.cannot_live_with.any(company => host.lives_with.has(company))
    and (host.has_fenced_garden or not puppy.needs_fenced_garden)
}
