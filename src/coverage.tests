import ./exhaustive
import ./rules
import ./sketches { first_night, random_school, sketch }

// For a problem that has only one night.
fn arranged(to_solve: Problem, max_tries: Size = 5000) -> Arrangement {
  start = List.filled_by(to_solve.absences.size, absence => Bed { absence, host: none })
  fullest(to_solve, first_night.day_number(), start, max_tries)
}

test "one puppy makes way for two that can share" {
  school = sketch(["x", "x", "x"], ["2"], keep_apart: [(0, 1), (0, 2)])
  expect arranged(Problem.from_roster(school)).beds.map(bed => bed.host) == [none, 0, 0]
}

test "no arrangement covers more puppies" (seed: u64) {
  to_solve = Problem.from_roster(random_school(seed, 8, 4, 1))
  found = arranged(to_solve)
  expect found.is_best
  expect rules.is_valid(to_solve, found.beds.map(bed => [bed.host]))
  expect found.beds.count(bed => bed.host is none) == exhaustive.best_score(to_solve).0
}

test "a search that's cut short says so, and still keeps puppies apart" {
  to_solve = Problem.from_roster(sketch(["x", "x"], ["2"], keep_apart: [(0, 1)]))
  found = arranged(to_solve, max_tries: each(1, 2))
  expect not found.is_best
  expect rules.is_valid(to_solve, found.beds.map(bed => [bed.host]))
}
