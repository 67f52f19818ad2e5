import ./exhaustive
import ./random_schools { random_school, school_with_loners, school_with_males, varied_school }
import ./roster { Roster }
import ./rules
import ./sketches { first_night, sketch }

// For a problem that has only one night.
fn arranged(to_solve: Problem, max_tries: Size = tries_per_night) -> Arrangement {
  start = List.filled_by(to_solve.absences.size, absence => Bed { absence, host: none })
  fullest(to_solve, first_night.day_number(), start, max_tries)
}

fn expect_fullest(school: Roster) {
  to_solve = Problem.from_roster(school)
  found = arranged(to_solve)
  expect found.is_best
  expect rules.is_valid(to_solve, found.beds.map(bed => [bed.host]))
  expect found.beds.count(bed => bed.host is none) == exhaustive.fewest_uncovered(school)
}

test "one puppy makes way for two that can share" {
  school = sketch(["x", "x", "x"], ["2"], keep_apart: [(0, 1), (0, 2)])
  expect arranged(Problem.from_roster(school)).beds.map(bed => bed.host) == [none, 0, 0]
}

test "no arrangement covers more puppies" (seed: u64) {
  expect_fullest(random_school(seed, 8, 4, 1))
}

test "no arrangement of litters covers more puppies" (seed: u64) {
  expect_fullest(varied_school(seed, 8, 4, 1))
}

test "a litter is spread over homes that could each take all of it" {
  var school = sketch(List.filled(5, "x"[..]), ["5", "5", "5"])
  school.keep_apart = [school.puppies[..4].map(puppy => puppy.name)]
  expect exhaustive.fewest_uncovered(school) == 1
  expect_fullest(school)
}

test "in any order, males with too few homes don't use up the search's tries" (seed: u64) {
  found = arranged(Problem.from_roster(school_with_males(seed, 10, 27)))
  expect found.is_best and found.beds.count(bed => bed.host is none) == 30 - 27
}

test "puppies that can't live with dogs leave the large homes to those that can share" (seed: u64) {
  expect arranged(Problem.from_roster(school_with_loners(seed, 8))).beds
    .all(bed => bed.host is not none)
}

test "a plain shortage of homes for loners doesn't use up the search's tries" (seed: u64) {
  var school = school_with_loners(seed, 8)
  for edit host in school.hosts { host.limit = 3 }
  school.hosts.truncate(school.hosts.size - 3)
  found = arranged(Problem.from_roster(school))
  expect found.is_best and found.beds.count(bed => bed.host is none) == 3
}

test "a search that's cut short says so, and still keeps puppies apart" {
  ring = List.filled_by(5, id => (id, (id + 1) % 5))
  to_solve = Problem.from_roster(sketch(List.filled(5, "x"[..]), ["3", "3"], keep_apart: ring))
  found = arranged(to_solve, max_tries: each(1, 2))
  expect not found.is_best
  expect rules.is_valid(to_solve, found.beds.map(bed => [bed.host]))
}

// The first puppy has a standing bed with the first host, and the rest start with none.
fn arranged_around_first(school: Roster) -> List<HostId?> {
  var start = List.filled_by(school.puppies.size, absence => Bed { absence, host: none })
  start[0] = Bed { absence: 0, host: 0, is_standing: true }
  found = fullest(Problem.from_roster(school), first_night.day_number(), start)
  expect found.is_best
  found.beds.map(bed => bed.host)
}

test "a standing puppy doesn't make way for two that can share" {
  school = sketch(["x", "x", "x"], ["2"], keep_apart: [(0, 1), (0, 2)])
  expect arranged_around_first(school) == [0, none, none]
}

test "a standing puppy isn't moved, even to a spare bed" {
  var school = sketch(["x", "x"], ["1", "1"])
  school.puppies[1].cannot_live_with = [:cats]
  school.hosts[1].lives_with = [:cats]
  expect arranged_around_first(school) == [0, none]
}
