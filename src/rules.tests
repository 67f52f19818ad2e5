import ./sketches { sketch }

// Three puppies are away on the second night. The first two must be kept apart, and the last can't
// live with host 1's cats.
fn accepts(routes: [Route]) -> Bool {
  var school = sketch(["xx", ".x", ".x"], ["11", "22", ".1"], keep_apart: [(0, 1)])
  school.puppies[2].cannot_live_with = [:cats]
  school.hosts[1].lives_with = [:cats]
  is_valid(Problem.from_roster(school), routes)
}

test "a plan may cover every night, or flag some" {
  expect accepts([[0, 0], [1], [2]])
  expect accepts([[0, none], [none], [0]])
}

test "a missing night and an extra one are refused" {
  expect not accepts([[0], [1], [2]])
  expect not accepts([[0, 0], [1], [2, none]])
  expect not accepts([[0, 0], [1]])
}

test "a home over its limit is refused" { expect not accepts([[0, 0], [1], [0]]) }

test "a pair that must be kept apart can't share" { expect not accepts([[1, 1], [1], [2]]) }

test "a home that's unsuitable, busy or unknown is refused" {
  expect not accepts([[0, 0], [1], [1]])
  expect not accepts([[2, 0], [1], [2]])
  expect not accepts([[3, 0], [1], [2]])
}

test "a plan that moves or drops a standing night is refused" {
  var to_solve = Problem.from_roster(sketch(["xx"], ["11", "11"]))
  to_solve.set_standing([[none, 1]])
  expect is_valid(to_solve, [[0, 1]])
  expect not is_valid(to_solve, [[0, 0]]) and not is_valid(to_solve, [[1, none]])
}

test "a guest that must be kept from the host's own puppy is refused" {
  var school = sketch(["x", "x", "."], ["2"], keep_apart: [(0, 2)])
  school.puppies[2].raised_by = "host 0"
  to_solve = Problem.from_roster(school)
  expect is_valid(to_solve, [[none], [0]]) and not is_valid(to_solve, [[0], [none]])
}
