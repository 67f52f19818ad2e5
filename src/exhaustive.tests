// A slow model, which finds the best score of all by trying every arrangement of every night.
import ./problem { Problem }

// A place for each absence: a host's number, or one of these.
type Arrangement = List<Int>
const at_home = -2
const uncovered = -1

// Returns the fewest uncovered nights, and then the fewest handovers that go with them.
pub fn best_score(to_solve: Problem) -> (Int, Int) {
  first = to_solve.absences.map(absence => absence.span.first).min() else return (0, 0)
  last = to_solve.absences.map(absence => absence.span.last).max() else return (0, 0)
  var so_far: List<(Arrangement, (Int, Int))> = [
    (List.filled(to_solve.absences.size, at_home), (0, 0)),
  ]
  for night in first..=last {
    so_far = arrangements(to_solve, night).map(tonight => {
      scores = so_far.map(((last_night, (gaps, handovers))) => {
        (gaps + tonight.count(place => place == uncovered), handovers + moves(last_night, tonight))
      })

      (tonight, least(scores))
    })
  }

  least(so_far.map(entry => entry.1))
}

fn least(scores: [(Int, Int)]) -> (Int, Int) {
  scores.min() else panic("leaving every puppy uncovered is always an arrangement")
}

fn moves(before: Arrangement, after: Arrangement) -> Int {
  var count = 0
  for id, place in after {
    if place != before[id] and place != at_home and before[id] != at_home { count += 1 }
  }

  count
}

fn arrangements(to_solve: Problem, night: Int) -> List<Arrangement> {
  var found: List<Arrangement> = [[]]
  for _ in to_solve.absences {
    found =
      found.flat_map(start => next_places(to_solve, night, start).map(place => start + [place]))
  }

  found
}

// Where the next absence may be, given the places of those before it.
fn next_places(to_solve: Problem, night: Int, start: Arrangement) -> List<Int> {
  absence = to_solve.absences[start.size]
  if not absence.span.first <= night <= absence.span.last { return [at_home] }

  var places: List<Int> = [uncovered]
  for host in absence.suitable_hosts {
    home = to_solve.homes[host]
    var is_allowed = home.free.any(span => span.first <= night <= span.last)
      and start.count(place => place == host) < home.limit
    for other, place in start {
      if place == host and absence.apart_from.has(to_solve.absences[other].puppy) {
        is_allowed = false
      }
    }

    if is_allowed { places.push(host) }
  }

  places
}
